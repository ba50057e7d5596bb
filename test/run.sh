#!/bin/sh
# Tests the output and exit codes of the built program, $PROGRAM. It runs in an empty folder.
set -eu

"$PROGRAM" poem tea seed 7 > first
"$PROGRAM" poem tea seed 7 > second
cmp first second
grep -q 'murmured, “One.”$' first

code=0
"$PROGRAM" poem orange > out 2> err || code=$?
test "$code" = 2
test ! -s out
grep -q 'no rhymes for “orange”' err

# A line of input gets the same answer as the command line, and then a blank line.
printf 'poem tea seed 7\nquit\n' | "$PROGRAM" > asked
echo | cat first - | cmp - asked

# In a very long book, the trap shuts on just those poems that have their word in them twice.
"$PROGRAM" book 20000 seed 1 | LC_ALL=C awk '
  /^ +\* \* \*$/ {
    times = gsub(word, "", text)
    if (word == "" || times != (last == "“Two.”" ? 2 : 1)) { print "unfair: " text; exit 1 }
    poems++; text = ""; word = ""; next
  }
  /murmured, “One.”$/ { n = split(before_last, parts, /[^A-Z]+/); word = tolower(parts[n - 1]) }
  /./ { text = text " " tolower($0); before_last = last; last = $0 }
  END { if (poems != 20000) { print "only " poems " fair poems"; exit 1 } }
'

# A seed keeps its verse. This sum should only change when the verse itself is edited.
test "$("$PROGRAM" book 2000 seed 1 | cksum)" = "2199129176 3832825"
