#!/bin/sh
# Borders with many edges on one meridian take seconds. Each run needs 10 to 20 s of processor time,
# over all its cores. That's what is limited, since other scripts run beside this one.
set -e
ulimit -t 90

expect_area() {
  area=$1
  shift
  "$PROGRAM" "$@" --favor area > out
  grep -q "about $area km²" out
}

# 100,000 corners that waver along 141°W.
awk 'BEGIN {
  print "outline"
  for (i = 0; i < 100000; i++) printf "%.5f %.5f\n", 60 + i * 0.00009, -141 + i % 2 * 0.00001
  print "69 -160\n60 -160"
}' > border
(cat border; printf 'hole\n64 -150\n64 -149\n65 -149\n') > lake
expect_area 907,000 lake
expect_area 670,000 border --within -155,50,-130,80

# A raster's 10,000 rows.
awk 'BEGIN {
  for (i = 0; i < 10000; i++) {
    south = 40 + i / 1000
    north = south + 0.001
    west = 10 + sin(i / 500)
    printf "outline\n%f %f\n%f 20\n%f 20\n%f %f\n", south, west, south, north, north, west
  }
}' > rows
expect_area 870,000 rows
