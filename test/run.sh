#!/bin/sh
# Tests the built program, $PROGRAM. It runs in an empty folder.
set -e

printf 'outline\n30 160\n30 -160\n60 -160\n60 160\n' > pacific
"$PROGRAM" pacific --favor area > out
grep -q '^Fairest: ' out
"$PROGRAM" --help | grep -q usage
