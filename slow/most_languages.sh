#!/bin/sh
# Runs test/largest.py with 255 languages. Start it in an empty folder, with the built program's
# path in PROGRAM.
set -eu
LANGUAGES=255 python3 "$(dirname "$0")/../test/largest.py"
