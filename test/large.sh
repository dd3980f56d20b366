#!/bin/sh
# Plans far more than any real term: a chain of 2,000 topics, listed backward, in 6,720 lessons.
set -eu

awk 'BEGIN {
  print "gaps 1, 3, 7, 14, 30"
  for (n = 2000; n > 1; n--) printf "topic T%d | %d | after T%d\n", n, 20 + n % 70, n - 1
  print "topic T1 | 20"
  for (year = 2027; year < 2047; year++)
    for (month = 1; month <= 12; month++)
      for (day = 1; day <= 28; day++) printf "lesson %d-%02d-%02d | 50\n", year, month, day
}' > term.txt

"$PROGRAM" term.txt > out
grep -q 'Everything fits' out
test "$(grep -c '^  review' term.txt)" = 10000

"$PROGRAM" term.txt > out
grep -q 'Nothing moved' out

# A term with little time to spare, where reviews give way to 10 unit tests and a final one.
awk 'function day(n) { return sprintf("%d-%02d-%02d", 2027 + n / 336, 1 + n / 28 % 12, 1 + n % 28) }
BEGIN {
  print "gaps 1, 3, 7, 14, 30"
  for (n = 0; n < 500; n++) printf "topic T%d | %d\n", n, 20 + n % 70
  for (n = 1; n <= 10; n++) printf "test U%d | %s | 20 | covers T%d\n", n, day(65 * n - 2), 50 * n - 1
  printf "test Final | %s | 45 | all topics\n", day(649)
  for (n = 0; n < 650; n++) printf "lesson %s | 50\n", day(n)
}' > tests.txt

"$PROGRAM" tests.txt > out
grep -q "a test's topics need the time" out
test "$(grep -c -e 'min short' -e 'left for it' out)" = 0
test "$(grep -c '^  sit' tests.txt)" = 11

"$PROGRAM" tests.txt > out
grep -q 'Nothing moved' out

# Each of 2,000 reviews misses its gap, so they all come early and fill the last 200 lessons.
awk 'BEGIN {
  print "gaps 9000"
  print "leeway 8000"
  for (n = 0; n < 2000; n++) printf "topic T%d | 50\n", n
  for (n = 0; n < 6720; n++)
    printf "lesson %d-%02d-%02d | 50\n", 2027 + n / 336, 1 + n / 28 % 12, 1 + n % 28
}' > early.txt

"$PROGRAM" early.txt > out
grep -q 'Everything fits' out
test "$(tail -n 2200 early.txt | grep -c '^  review')" = 2000

"$PROGRAM" early.txt > out
grep -q 'Nothing moved' out
