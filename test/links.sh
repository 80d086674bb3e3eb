#!/bin/sh
# Runs the built program on links, which its limits judge as no simulated machine does. It starts in
# an empty folder.
set -eu
project=$(dirname "$0")/..
ln -s ui current

fresh() {
  rm -rf ui
  mkdir ui
  cp -R "$project/example/strtab.json" "$project/example/numbers.json" "$project/example/languages" ui
}

fresh
"$PROGRAM" ui > report
mv ui/strings.bin expected.bin

# Moves a file or a folder, leaves a link with the given target, and expects a build's exit code.
expect_link() {
  fresh
  mv "ui/$2" "$3"
  ln -s "$4" "ui/$2"
  code=0
  "$PROGRAM" current > report 2> error || code=$?
  test "$code" = "$1" || { echo "$2 -> $4 gave $code"; cat error; exit 1; }
  if [ "$1" = 0 ]; then cmp ui/strings.bin expected.bin; else test ! -e ui/strings.bin; fi
}

here=$(pwd -P)
expect_link 0 strtab.json ui/moved moved
expect_link 0 strtab.json ui/moved languages/../moved
expect_link 0 strtab.json ui/languages/moved "$here/ui/languages/moved"
expect_link 0 languages/de.json ui/languages/moved moved
expect_link 0 languages/de.json ui/languages/moved "$here/ui/languages/moved"
expect_link 0 languages/de.json ui/languages/moved "$here/current/languages/moved"
expect_link 0 languages ui/moved moved
expect_link 0 languages ui/moved ../ui/moved
expect_link 0 languages ui/moved "$here/current/moved"
expect_link 2 strtab.json outside.json ../outside.json
expect_link 2 languages/de.json ui/moved ../moved
expect_link 2 languages outside ../outside

# These end up inside their folders, but leave them on the way.
expect_link 2 languages/de.json ui/languages/moved ../languages/moved
expect_link 2 strtab.json ui/moved ../ui/moved
