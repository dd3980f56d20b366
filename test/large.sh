#!/bin/sh
# Plans far more than any real term: a chain of 2,000 topics, listed backward, in 6,720 lessons.
set -eu

awk 'BEGIN {
  print "gaps 1, 3, 7, 14, 30"
  for (n = 2000; n > 1; n--) printf "topic T%d | %d | after T%d\n", n, 20 + n % 70, n - 1
  print "topic T1 | 20"
  for (year = 2027; year < 2047; year++)
    for (month = 1; month <= 12; month++)
      for (day = 1; day <= 28; day++) printf "lesson %d-%02d-%02d | 50\n", year, month, day
}' > term.txt

"$PROGRAM" term.txt > out
grep -q 'Everything fits' out
test "$(grep -c '^  review' term.txt)" = 10000

"$PROGRAM" term.txt > out
grep -q 'Nothing moved' out
