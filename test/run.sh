#!/bin/sh
# Runs the built program, $PROGRAM, on the examples. It runs in an empty folder.
set -e
examples=$(dirname "$0")/../examples

expect_winner() {
  "$PROGRAM" "$examples/$1.txt" --favor "$2" --width 200 > out
  grep -q "^Fairest: $3, at " out || { echo "$1: expected $3, but got:"; cat out; exit 1; }
}

expect_winner chile shape 'Transverse Mercator'
expect_winner fiji shape 'Stereographic'
expect_winner antarctica area 'Lambert azimuthal equal-area'
expect_winner russia area 'Albers equal-area conic'

# Russia crosses the date line, and no map cuts it.
test "$(grep -c 'cuts the region' out)" = 0

# Each picture's pixels are all counted, and all saved after a header of 15 bytes.
test "$(tr -d , < out | awk '/\.ppm/ && $2 + $3 + $4 == 200 * 150' | wc -l)" -eq 12
for picture in maps/*.ppm; do
  test "$(wc -c < "$picture")" -eq $((15 + 200 * 150 * 3))
done
tail -n 1 maps/ranking.svg | grep -q '</svg>$'

# A ranking that can't be printed is an error.
if [ -w /dev/full ]; then
  status=0
  "$PROGRAM" "$examples/fiji.txt" --favor area --width 16 > /dev/full 2> errors || status=$?
  test "$status" -eq 3
fi

"$PROGRAM" --help | grep -q usage
