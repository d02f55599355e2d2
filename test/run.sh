#!/bin/sh
# Tests the output and exit codes of the built program, $PROGRAM. It runs in an empty folder.
set -e

example="$(dirname "$0")/../examples/three-samples.json"

"$PROGRAM" --help | grep -q usage

code=0
"$PROGRAM" plan missing 2> err || code=$?
test "$code" = 2
grep -q 'no such file or folder' err

# The example has 3 samples and 15 settings, and the chamber can reach 12 of those.
"$PROGRAM" plan "$example" > route
test "$(wc -l < route)" -eq 13
"$PROGRAM" measure "$example" > first
test "$(wc -l < first)" -eq 46
grep -q '^MgB2 wire,20,3,bracketed,114.5,115,22,1,,$' first

# A run repeats exactly, noise and all.
"$PROGRAM" measure "$example" > second
cmp first second

if [ -w /dev/full ]; then
  code=0
  "$PROGRAM" measure "$example" > /dev/full 2> err || code=$?
  test "$code" = 3
  grep -q 'output was lost' err
fi
