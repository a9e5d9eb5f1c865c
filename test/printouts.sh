#!/bin/sh
# Runs each case in printouts/. A case's first line says what it shows, its second has the
# arguments, and the rest is the whole printout. The first argument is a file of the project.
set -e
project=$(dirname "$0")/..

for case in "$project"/test/printouts/*.txt; do
  echo "${case##*/}"
  set -- $(sed -n 2p "$case")
  input=$project/$1
  shift
  "$PROGRAM" "$input" "$@" > out
  tail -n +3 "$case" | diff - out

  # The twelve pictures and the sheet that it names are in the folder, and nothing else is.
  folder=$(echo "$*" | sed -n 's/.* -o \([^ ]*\).*/\1/p')
  ls "${folder:=maps}" > saved
  grep -oE '[a-z-]+\.(ppm|svg)' out | sort | diff - saved
  rm -r "$folder"
done
