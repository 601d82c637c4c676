#!/bin/sh
# Tries the built program, $PROGRAM, in an empty folder.
set -eu

"$PROGRAM" --help | grep -q 'half hold'
"$PROGRAM" --help | grep -q '^ *--rescue .* hermit$'
"$PROGRAM" --help | grep -q '^ *--from CUBITS'
"$PROGRAM" '/ / ^ .' --basket bread,jar | grep -q 'Packed: bread and jar'

code=0
"$PROGRAM" 'x' 2> err || code=$?
test "$code" = 2
grep -q "isn't a mark" err

# The same line always gives the same files, in any folder.
"$PROGRAM" '^ v / ,' --out first > /dev/null
"$PROGRAM" '^v|/,' --out second > /dev/null
cmp first/card.svg second/card.svg
cmp first/sound.wav second/sound.wav

# A very long line that barely climbs is refused at once, and saves nothing.
code=0
"$PROGRAM" "$(yes /v | head -n 40000)/" --out long 2> err || code=$?
test "$code" = 2
grep -q 'six hours' err
test ! -e long

# The line with the most marks is searched in seconds. It has no time to spare for a rescue.
code=0
longest="^^^^^^^^^^^^^^^$(yes , | head -n 64761 | tr -d '\n')^^^^^"
timeout 30 "$PROGRAM" "$longest" --rescue --out long 2> err || code=$?
test "$code" = 2
grep -q 'rescued ascent would take over six hours' err
test ! -e long

# Links to an earlier ascent's files don't leave its card beside a new sound.
mkdir linked
mv second linked/kept
ln -s kept/card.svg kept/sound.wav linked
code=0
"$PROGRAM" '/' --out linked > /dev/null 2> err || code=$?
cmp first/card.svg linked/kept/card.svg
cmp first/sound.wav linked/kept/sound.wav
test "$code" = 1
grep -q 'link' err

# A private card stays private when it's replaced.
chmod 600 first/card.svg
(umask 022 && "$PROGRAM" '/' --out first > /dev/null)
ls -l first/card.svg | grep -q '^-rw-------'
