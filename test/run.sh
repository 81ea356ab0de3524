#!/bin/sh
# Gives the built program, $PROGRAM, input that no player would type. It runs in an empty folder.
set -eu

"$PROGRAM" < /dev/null > out
grep -q 'The case is left open' out

"$PROGRAM" --help > out
grep -q usage out

# A line of 20 MB, bytes that aren't text, 100,000 mistakes, and a last line with no newline.
{
  head -c 20000000 /dev/zero | tr '\0' x
  printf '\n\377\376\000\r\n'
  yes 'check 9' | head -n 100000
  printf 'release'
} | "$PROGRAM" --case 9223372036854775807 --as detective > out
grep -q 'WHAT REALLY HAPPENED' out
