#!/bin/sh
# Each command in README.md runs as shown, and the rows that are shown are ones that it prints.
set -e
project=$(dirname "$0")/..
ln -s "$project/examples" examples

sed -n 's|^    tmp/main ||p' "$project/README.md" > commands
test -s commands
while read -r arguments; do
  "$PROGRAM" $arguments >> printed
done < commands

sed -n 's|^    \( [#0-9]  \)|\1|p' "$project/README.md" > rows
test -s rows
while IFS= read -r row; do
  grep -qxF -- "$row" printed
done < rows

# The outline that's shown is the example's.
sed -n '/^    # Across/,/^$/s/^    //p' "$project/README.md" | diff - examples/island.txt
