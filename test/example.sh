#!/bin/sh
# Checks the example portal, and then the same with links in it that can't be followed.
set -e
cp -R "$(dirname "$0")/../example" .

status=0
"$PROGRAM" example/conventions.json example > report || status=$?
test "$status" = 1
diff example/report.txt report

ln -s billing example/portal/bills
"$PROGRAM" example/conventions.json example | grep -q "portal/bills:1: .* a link to a folder"

touch outside.py
ln -s ../../outside.py example/portal/outside.py
ln -s nowhere.py example/portal/dangling.py
"$PROGRAM" example/conventions.json example > report || test $? = 1
grep -q "portal/outside.py:1: can't be read" report
grep -q "portal/dangling.py:1: can't be read" report

mkfifo example/pipe.html
ln -s nowhere.html example/dangling.html
ln -s ../outside.py example/outside.html
"$PROGRAM" example/conventions.json example > report || test $? = 1
for name in pipe dangling outside; do
  grep -q "$name.html:1: can't be read" report
done
