#!/bin/sh
# Checks the example portal, and then the same with a link to a folder in it.
set -e
cp -R "$(dirname "$0")/../example" .

status=0
"$PROGRAM" example/conventions.json example > report || status=$?
test "$status" = 1
diff example/report.txt report

ln -s billing example/portal/bills
"$PROGRAM" example/conventions.json example | grep -q "portal/bills:1: .* a link to a folder"
