#!/bin/sh
# Tests the output and exit codes of the built program, $PROGRAM. It runs in an empty folder.
set -eu

# Takes the exit code that the program has to end with, and then its arguments. It leaves the
# program's standard error in the file err.
expect_exit() {
  expected=$1; shift
  code=0
  "$PROGRAM" "$@" 2> err || code=$?
  test "$code" = "$expected" || { echo "'$*' exited with $code, and not $expected" >&2; exit 1; }
}

"$PROGRAM" poem tea seed 7 > first
"$PROGRAM" poem tea seed 7 > second
cmp first second
grep -q 'murmured, “One.”$' first

expect_exit 2 poem orange > out
test ! -s out
grep -q 'no rhymes for “orange”' err

# A line of input gets the same answer as the command line, and then a blank line.
printf 'poem tea seed 7\nquit\n' | "$PROGRAM" > asked
echo | cat first - | cmp - asked

# In a very long book, the trap shuts on just those poems that have their word in them twice.
"$PROGRAM" book 20000 seed 1 | LC_ALL=C awk '
  /^ +\* \* \*$/ {
    times = gsub(word, "", text)
    if (word == "" || times != (last == "“Two.”" ? 2 : 1)) { print "unfair: " text; exit 1 }
    poems++; text = ""; word = ""; next
  }
  /murmured, “One.”$/ { n = split(before_last, parts, /[^A-Z]+/); word = tolower(parts[n - 1]) }
  /./ { text = text " " tolower($0); before_last = last; last = $0 }
  END { if (poems != 20000) { print "only " poems " fair poems"; exit 1 } }
'

# A seed keeps its verse. These sums should only change when the verse itself is edited.
test "$("$PROGRAM" book 14 seed 10 | cksum)" = "2890211603 25967"
test "$("$PROGRAM" book 2000 seed 1 | cksum)" = "2779125435 3832895"

# A reply of a million words is printed whole, and the trap hears the end of a longer one.
{ yes um | head -n 1000000 | tr '\n' ' '; echo; } > reply
{ cat reply; tr -d '\n' < reply; echo 'instead, mud'; } | "$PROGRAM" play tea seed 5 > out
test "$(grep '^        ' out | wc -w)" = 2000001
test "$(tail -n 2 out | tr -d '\n' | sed 's/.* //')" = 'insTEAd—”“Two.”'

# Bytes that aren't UTF-8 don't hide the word, and nor does a last line with no end.
printf 'hot \342tea\377' | "$PROGRAM" play tea seed 5 | grep -q '^        hot �TEA—”$'

# Dropping a control character doesn't join two such bytes into a letter.
printf 'hot \303\001\251tea\n' | "$PROGRAM" play tea seed 5 | grep -q '^        hot ��TEA—”$'

# A million arrow keys don't hide the word, and nor does a key code of a million digits.
{
  printf 'hot t'; yes "$(printf '\033[D')" | head -n 1000000 | tr -d '\n'
  printf 'e\033['; yes 1 | head -n 1000000 | tr -d '\n'; echo '~a'
} | "$PROGRAM" play tea seed 5 | grep -q '^        hot TEA—”$'

# In a very long played book, everyone who says the word is eaten and registered.
yes 'bed car cat jam light pen pie rain rum tea' | head -n 20000 > replies
"$PROGRAM" play book 20000 seed 1 < replies > out
test "$(grep -c '^“Two.”$' out)" = 20000
test "$(grep -c '(stayed for dinner)$' out)" = 20000

# A failed read isn't taken for the end of the input.
expect_exit 2 play seed 1 < . > out

# Takes the input, and then the arguments.
expect_loss_reported() {
  input=$1; shift
  printf "$input" | expect_exit 101 "$@" > /dev/full
  test "$(grep -c "couldn't write its standard output" err)" = 1
}

# A full disk is reported once, whether or not a play is then left unfinished.
expect_loss_reported 'book seed 1\n'
expect_loss_reported 'book seed 1\nplay tea seed 5\nquit\n'
expect_loss_reported 'book seed 1\nplay tea seed 5\n'
expect_loss_reported 'quit\n' play tea seed 5

# It's reported if the input then can't be read, too.
expect_exit 101 play seed 1 < . > /dev/full
grep -q "couldn't write its standard output" err

# A closed pipe isn't, even if its signal is ignored. `yes` fills the pipe until it's closed.
(
  trap '' PIPE
  yes 2> /dev/null || true
  "$PROGRAM" play seed 1 < /dev/null 2> err || echo $? > code
) | true
test "$(cat code)" = 141
test "$(grep -c "couldn't write" err)" = 0

# A name that hides one of the words is left out of just the visits that are about it. The greetings
# and the register's heading are all that it changes in a very long book.
"$PROGRAM" book 20000 seed 1 > unnamed
"$PROGRAM" book 20000 called Oscar seed 1 > named
about_car=$(grep -c '  car  ' unnamed)
test "$(grep -c '^    “Hello\.”$' named)" = "$about_car"
test "$(grep -c '^    “Hello, Oscar\.”$' named)" = $((20000 - about_car))
sed "/^    “Hello/d; s/^OSCAR'S VISITORS'/THE VISITORS'/" named | cmp - unnamed
