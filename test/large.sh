#!/bin/sh
# Ranks a coast of a million corners: a circle 20 degrees across, on the equator at the date line.
set -e

awk 'BEGIN {
  print "outline"
  for (i = 0; i < 1000000; i++) {
    angle = i * 6.283185307179586 / 1000000
    printf "%.6f %.6f\n", 10 * sin(angle), 180 + 10 * cos(angle)
  }
}' > coast

"$PROGRAM" coast --favor area > out
grep -q 'about 3,870,000 km²' out
grep -q '^Fairest: Lambert azimuthal equal-area, at 0.00°N 180.00°[EW]' out

# The same coast, with its east half erased.
printf 'hole\n-20 180\n-20 200\n20 200\n20 180\n' >> coast
"$PROGRAM" coast --favor area > out
grep -q 'about 1,930,000 km²' out
grep -q 'Albers.* 175.00°E' out
