#!/bin/sh
# Runs the built program, $PROGRAM, in an empty folder.
set -eu

echo 'lesson 2027-01-11 | 50 min' > term.txt
"$PROGRAM" term.txt > out
grep -q 'Mon 2027-01-11' out
