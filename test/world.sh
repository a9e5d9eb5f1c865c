#!/bin/sh
# Ranks a world of 200 countries and half a million corners, as GeoJSON on one line and as typed.
set -e
mkdir json typed

awk 'BEGIN {
  printf "{\"type\":\"FeatureCollection\",\"features\":[" > "json/world"
  for (country = 0; country < 200; country++) {
    print "outline" > "typed/world"
    printf "%s{\"type\":\"Feature\",\"properties\":{\"ROW\":%d},", country ? "," : "", country / 20 > "json/world"
    printf "\"geometry\":{\"type\":\"Polygon\",\"coordinates\":[[" > "json/world"
    for (i = 0; i <= 2500; i++) {
      angle = i % 2500 * 6.283185307179586 / 2500
      radius = 5 + sin(angle * (7 + country % 13))
      longitude = country % 20 * 17 - 165 + radius * cos(angle)
      latitude = int(country / 20) * 13 - 55 + radius * sin(angle)
      printf "%s[%.6f,%.6f]", i ? "," : "", longitude, latitude > "json/world"
      if (i < 2500) printf "%.6f %.6f\n", latitude, longitude > "typed/world"
    }
    printf "]]}}" > "json/world"
  }
  print "]}" > "json/world"
}'

rank_in() {
  (cd "$1" && shift && "$PROGRAM" world --favor area --width 200 "$@" > out)
}

expect_alike() {
  diff json/out typed/out
  diff -r json/maps typed/maps
}

rank_in typed
rank_in json
expect_alike

# The three southern rows, by their property and by a box that cuts no country.
rank_in typed --within -180,-90,180,-22.5
rank_in json --only ROW=0 --only ROW=1 --only ROW=2
expect_alike

# A box across the date line that cuts many.
rank_in typed --within 20,-30,-100,50
rank_in json --within 20,-30,-100,50
expect_alike
