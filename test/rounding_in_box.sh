#!/bin/sh
# A box moves the middle meridian, here to 102.5°W, before it's rounded. The sheet agrees.
set -e
inputs=$(dirname "$0")/inputs

"$PROGRAM" "$inputs/usa.txt" --favor area --within -115,20,-90,50 --round 5 --width 40 -o boxed > out
grep -q 'Albers.*°N 100.00°W, parallels' out
grep -q '°N 100.00°W<' boxed/ranking.svg
