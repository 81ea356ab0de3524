#!/bin/sh
# Starts the built program, $PROGRAM, in an empty folder.
set -eu

"$PROGRAM" --case 1 < /dev/null > out
grep -q 'THE TIMETABLE' out

"$PROGRAM" --help > out
grep -q usage out
