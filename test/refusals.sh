#!/bin/sh
# A run that's refused prints only a message. Bad input saves nothing.
set -e
inputs=$(dirname "$0")/inputs

# The first argument is some words of the message, and the rest are the program's.
expect_refusal() {
  words=$1
  shift
  status=0
  "$PROGRAM" "$@" -o refused > out 2> errors || status=$?
  test "$status" -eq 2
  test ! -s out
  test ! -e refused
  grep -qF -- "$words" errors
}

countries=$inputs/countries.geojson
expect_refusal 'line 6, column 104' "$countries" --only NAME=Fiji --favor area
expect_refusal 'Frnace' "$countries" --only NAME=Spain --only NAME=Frnace --favor area
expect_refusal 'no land' "$inputs/north-pacific.txt" --favor area --within -140,20,150,55

printf 'outline\n10 -90\n40 -90\n40 0\n10 90\n' > half.txt
expect_refusal 'line 5' half.txt --favor area

for step in 3 0 '' ' 1'; do
  expect_refusal '0.5, 1, 5 or 10' "$inputs/halfway.txt" --favor area --round "$step"
done

# A picture never replaces the outlines, even in the folder that's used by default.
mkdir maps
cp "$inputs/north-pacific.txt" maps/bonne.ppm
status=0
"$PROGRAM" maps/bonne.ppm --favor area --width 40 > out 2> errors || status=$?
test "$status" -eq 3
test ! -s out
grep -q 'replace' errors
cmp "$inputs/north-pacific.txt" maps/bonne.ppm
