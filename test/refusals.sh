#!/bin/sh
# Bad input is refused with a message, and nothing else is printed or saved.
set -e
inputs=$(dirname "$0")/inputs

# The first argument is some words of the message, and the rest are the program's.
expect_refusal() {
  words=$1
  shift
  status=0
  "$PROGRAM" "$@" -o refused > out 2> errors || status=$?
  test "$status" -eq 2
  test ! -s out
  test ! -e refused
  grep -qF -- "$words" errors
}

countries=$inputs/countries.geojson
expect_refusal 'line 6, column 104' "$countries" --only NAME=Fiji --favor area
expect_refusal 'Frnace' "$countries" --only NAME=Spain --only NAME=Frnace --favor area

for step in 3 0 '' ' 1'; do
  expect_refusal '0.5, 1, 5 or 10' "$inputs/halfway.txt" --favor area --round "$step"
done
