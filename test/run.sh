#!/bin/sh
# Tries the built program, $PROGRAM, in an empty folder.
set -eu

"$PROGRAM" --help | grep -q 'half hold'
"$PROGRAM" '/ / ^ .' --basket bread,jar | grep -q 'Packed: bread and jar'

code=0
"$PROGRAM" 'x' 2> err || code=$?
test "$code" = 2
grep -q "isn't a mark" err
