#!/bin/sh
# Runs the built program, $PROGRAM, on real files in an empty folder.
set -eu

mkdir plans
cat > plans/term.txt <<'TERM'
gaps 2
topic Angles | 50 min
lesson 2027-01-11 | 50 min
lesson 2027-01-13 | 50 min
lesson 2027-01-15 | 50 min
TERM
chmod 640 plans/term.txt
ln -s plans/term.txt link.txt

"$PROGRAM" plans/term.txt > out
grep -q 'Everything fits' out

sed -e '/01-11/s/$/ | taught/' -e '/01-13/s/$/ | canceled/' plans/term.txt > marked
cat marked > plans/term.txt
"$PROGRAM" link.txt > out
grep -q 'now  Fri 2027-01-15' out
diff - plans/term.txt <<'TERM'
gaps 2
topic Angles | 50 min
lesson 2027-01-11 | 50 min | taught
  new Angles | 50 min
lesson 2027-01-13 | 50 min | canceled
lesson 2027-01-15 | 50 min
  review Angles | 5 min
TERM

# Saving keeps the link and the permissions, and leaves nothing else behind.
test -L link.txt
test "$(ls -l plans/term.txt | cut -c 1-10)" = -rw-r-----
test "$(ls -A plans)" = term.txt

code=0
"$PROGRAM" missing.txt 2> err || code=$?
test "$code" = 2
test ! -e missing.txt

# Saving comes before printing, and replaces the file, so a hard link keeps the old contents.
printf 'topic Angles | 50 min\nlesson 2027-01-11 | 50 min\n' > first.txt
ln first.txt second.txt
code=0
"$PROGRAM" first.txt > /dev/full 2> err || code=$?
test "$code" = 3
grep -q 'new Angles' first.txt
test "$(grep -c 'new Angles' second.txt)" = 0
