#!/bin/sh
# Tests the output and exit codes of the built program, $PROGRAM. It runs in an empty folder.
set -eu

"$PROGRAM" poem tea seed 7 > first
"$PROGRAM" poem tea seed 7 > second
cmp first second
grep -q 'murmured, “One.”$' first

code=0
"$PROGRAM" poem orange > out 2> err || code=$?
test "$code" = 2
test ! -s out
grep -q 'no rhymes for “orange”' err
