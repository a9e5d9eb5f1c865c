#!/bin/sh
# A cylinder that's rounded onto a pole has no width, so it can't show the region.
set -e

printf 'outline\n86 10\n86 40\n88 40\n88 10\n' > high.txt
"$PROGRAM" high.txt --favor area --round 10 --width 40 > out
for title in 'Mercator' 'Cylindrical equal-area' 'Equirectangular'; do
  grep -q "^ -  $title  .*can't show the whole region" out
done
