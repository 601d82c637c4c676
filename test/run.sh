#!/bin/sh
# Tries the built program, $PROGRAM, in an empty folder.
set -eu

"$PROGRAM" --help | grep -q 'half hold'
"$PROGRAM" '/ / ^ .' --basket bread,jar | grep -q 'Packed: bread and jar'

code=0
"$PROGRAM" 'x' 2> err || code=$?
test "$code" = 2
grep -q "isn't a mark" err

# The same line always gives the same files, in any folder.
"$PROGRAM" '^ v / ,' --out first > /dev/null
"$PROGRAM" '^v|/,' --out second > /dev/null
cmp first/card.svg second/card.svg
cmp first/sound.wav second/sound.wav

# A very long line that barely climbs is refused at once, and saves nothing.
code=0
"$PROGRAM" "$(yes /v | head -n 40000)/" --out long 2> err || code=$?
test "$code" = 2
grep -q 'six hours' err
test ! -e long
