#!/bin/sh
# Draws the widest pictures with the built program, $PROGRAM. They take 1.7 GB in a temporary folder.
set -e
folder=$(mktemp -d)
trap 'rm -r "$folder"' EXIT

"$PROGRAM" "$(dirname "$0")/../examples/russia.txt" --favor area --width 8000 -o "$folder" > "$folder/out"
test "$(tr -d , < "$folder/out" | awk '/\.ppm/ && $2 + $3 + $4 == 8000 * 6000' | wc -l)" -eq 12
test "$(wc -c < "$folder/albers.ppm")" -eq $((17 + 8000 * 6000 * 3))
