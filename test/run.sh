#!/bin/sh
# Tests the output and exit codes of the built program, $PROGRAM. It runs in an empty folder.
set -e

example="$(dirname "$0")/../examples/three-samples.json"

"$PROGRAM" --help | grep -q usage

code=0
"$PROGRAM" plan missing 2> err || code=$?
test "$code" = 2
grep -q 'no such file or folder' err

# The example has 3 samples and 15 settings, and the chamber can reach 12 of those.
"$PROGRAM" plan "$example" > route
test "$(wc -l < route)" -eq 13
"$PROGRAM" measure "$example" > first 2> summary
test "$(wc -l < first)" -eq 46
grep -q '^MgB2 wire,20,3,bracketed,114.5,115,22,1,,$' first
grep -qx 'icmap: 30 bracketed, 2 lower_bound, 13 skipped; 12 chamber changes in 8004.5 s of simulated time' summary

# This is README.md's example of resuming.
sed 's/"resolution_a": 1,/"resolution_a": 0.5,/' "$example" > finer.json
"$PROGRAM" measure finer.json --resume first > narrowed 2> summary
grep -q '^REBCO tape,4.2,6,bracketed,493,493.5,5,0,,$' narrowed
grep -q '; 6 chamber changes in 5522 s of simulated time; 30 kept, 0 left out$' summary

# A run repeats exactly, noise and all.
"$PROGRAM" measure "$example" > second
cmp first second

if [ -w /dev/full ]; then
  code=0
  "$PROGRAM" measure "$example" > /dev/full 2> err || code=$?
  test "$code" = 3
  grep -q 'output was lost' err
fi
