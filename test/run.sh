#!/bin/sh
# Runs the built program, $PROGRAM, on a copy of example/. It starts in an empty folder.
set -eu
project=$(dirname "$0")/..
mkdir ui
cp -R "$project/example/strtab.json" "$project/example/numbers.json" "$project/example/languages" ui

"$PROGRAM" ui > report
grep -q "^Checked 6 messages in 3 languages" report
cmp ui/numbers.json "$project/example/numbers.json"

code=0
"$PROGRAM" missing 2> error || code=$?
test "$code" = 2
grep -q 'no such file or folder' error
