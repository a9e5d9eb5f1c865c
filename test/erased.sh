#!/bin/sh
# Land that a hole erases has no say in what's printed or saved.
set -e
inputs=$(dirname "$0")/inputs
examples=$(dirname "$0")/../examples

# Each file is ranked, and then just its first outline, which has four corners. The sheet has the
# file's name on it, so both are called `region`.
for input in france-and-erased-island.txt chile-and-erased-wedge.txt; do
  cp "$inputs/$input" region
  "$PROGRAM" region --favor shape --width 40 -o with > out
  head -n 5 "$inputs/$input" > region
  "$PROGRAM" region --favor shape --width 40 -o without | diff - out
  diff -r with without
done

# Russia without what's east of 60°E, which leaves land from 27.9°E.
cat "$examples/russia.txt" - > west <<'END'
hole
30 60
30 130
30 -160
85 -160
85 130
85 60
END
"$PROGRAM" west --favor area --width 16 > out
grep -q 'Albers.*°N 43\.95°E' out
