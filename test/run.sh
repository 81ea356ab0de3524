#!/bin/sh
# Gives the built program, $PROGRAM, input that no player would type. It runs in an empty folder.
set -eu

"$PROGRAM" < /dev/null > out
grep -q 'The case is left open' out

"$PROGRAM" --help > out
grep -q usage out

# A line of 20 MB, bytes that aren't text, 100,000 mistakes, and a last line with no newline.
{
  head -c 20000000 /dev/zero | tr '\0' x
  printf '\n\377\376\000\r\n'
  yes 'check 9' | head -n 100000
  printf 'release'
} | "$PROGRAM" --case 9223372036854775807 --as detective > out
grep -q 'WHAT REALLY HAPPENED' out

# The same for the Sergeant: a word of 20 MB, a million words, and hundreds of the longest searches.
{
  for command in route theory; do
    printf '%s ' "$command"
    head -c 20000000 /dev/zero | tr '\0' 1
    printf '\n%s ' "$command"
    yes a | head -n 1000000 | tr '\n' ' '
    printf '\n'
  done
  yes 'route a 9 f' | head -n 200
  yes theories | head -n 200
} | "$PROGRAM" --case 2 --as detective > out
test "$(grep -c -e '^Give a station' -e '^The crime was at' out)" = 4
test "$(grep -c -e '^The quickest way to' -e "^The Sergeant's theories" out)" = 400

# Going back a thousand times at the sixth question, after the constable has reported.
{
  printf '10 f\n23 a\ndone\n10\na\na\na\na\n'
  yes 'undo auto' | head -n 1000 | tr ' ' '\n'
  printf 'a\n'
} | "$PROGRAM" --case 777 --as suspect > out
test "$(grep -c '^"Where were you at 13:00' out)" = 1001
grep -q '^  7\. "At 13:00 I was at Amberly' out

# A million words and a number of 20 MB, when naming a part and when naming statements.
{
  yes the | head -n 1000000 | tr '\n' ' '
  printf 'detective\nask 10:30\ncheck statement '
  head -c 20000000 /dev/zero | tr '\0' 1
  printf '\ncheck '
  yes and | head -n 1000000 | tr '\n' ' '
  printf '2\naccuse '
  yes '1 and 2' | head -n 333333 | tr '\n' ' '
  printf '\n'
} | "$PROGRAM" --case 2 > out
test "$(grep -c 'no statement with that number' out)" = 1
grep -q 'THE ALIBI IS BROKEN' out
