#!/bin/sh
# Runs the built program, $PROGRAM, on a copy of example/. It starts in an empty folder.
set -eu
project=$(dirname "$0")/..
mkdir ui
cp -R "$project/example/strtab.json" "$project/example/numbers.json" "$project/example/languages" ui

"$PROGRAM" ui > report
grep -q "^Checked 6 messages in 3 languages" report
"$PROGRAM" --defines ui > header

# README.md shows these files and what's printed for them, each as an indented block.
python3 - "$project/README.md" report header ui/*.json ui/languages/*.json <<'END'
import sys, textwrap
readme, *shown = [open(name, encoding="utf-8").read() for name in sys.argv[1:]]
for text in shown:
    assert "\n\n" + textwrap.indent(text, "    ") + "\n" in readme, text
END

cmp ui/numbers.json "$project/example/numbers.json"

code=0
"$PROGRAM" missing 2> error || code=$?
test "$code" = 2
grep -q 'no such file or folder' error
