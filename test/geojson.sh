#!/bin/sh
# Takes regions from GeoJSON files.
set -e

# Runs the program, and expects it to print what's on standard input.
expect_printout() {
  "$PROGRAM" "$@" > out
  diff - out
}

# Runs the program, and expects it to write nothing but a message that has the first argument.
expect_refusal() {
  words=$1
  shift
  status=0
  "$PROGRAM" "$@" -o refused > out 2> errors || status=$?
  test "$status" -eq 2
  test ! -s out
  test ! -e refused
  grep -qF -- "$words" errors
}

# France, without Guiana and Réunion. Fiji's long edges don't matter until it's chosen.
cat > world.geojson <<'END'
{"type":"FeatureCollection","features":[
{"type":"Feature","properties":{"NAME":"Spain","CODE":724},"geometry":{"type":"Polygon","coordinates":[[[-9,36],[0,36],[0,43],[-9,43],[-9,36]]]}},
{"type":"Feature","properties":{"NAME":"France","CODE":250},"geometry":{"type":"MultiPolygon","coordinates":[[[[-54,2],[-52,2],[-52,5.5],[-54,5.5],[-54,2]]],[[[-2,43],[7,43],[7,51],[-2,51],[-2,43]]],[[[55.2,-21.4],[55.8,-21.4],[55.8,-20.9],[55.2,-20.9],[55.2,-21.4]]]]}},
{"type":"Feature","properties":{"NAME":"France","CODE":250,"CITY":"Paris"},"geometry":{"type":"Point","coordinates":[2.35,48.86]}},
{"type":"Feature","properties":null,"geometry":null},
{"type":"Feature","properties":{"NAME":"Fiji","CODE":242},"geometry":{"type":"Polygon","coordinates":[[[177,-19],[-178,-19],[-178,-16],[177,-16],[177,-19]]]}}
]}
END
expect_printout world.geojson --only NAME=France --within -10,35,30,60 --favor area --width 40 <<'END'
The region is about 607,000 km², where area matters more.

 #  Projection                        Score       Area      Shape  Center
 1  Lambert azimuthal equal-area    0.0244%         0%    0.0771%  46.93°N 2.50°E
 2  Azimuthal equidistant           0.0312%    0.0281%    0.0514%  46.94°N 2.50°E
 3  Bonne                           0.0394%         0%     0.125%  47.00°N 2.50°E
 4  Albers equal-area conic         0.0460%         0%     0.145%  47.06°N 2.50°E, parallels 44.76°N 49.37°N
 5  Stereographic                   0.0800%    0.0843%         0%  46.94°N 2.50°E
 6  Transverse Mercator             0.0821%    0.0865%         0%  46.90°N 2.50°E
 7  Orthographic                    0.0937%    0.0844%     0.154%  46.94°N 2.50°E
 8  Lambert conformal conic          0.138%     0.145%         0%  46.99°N 2.50°E, parallels 44.69°N 49.30°N
 9  Cylindrical equal-area            2.77%         0%      9.03%  46.99°N 2.50°E
10  Mollweide                         2.80%         0%      9.12%  46.90°N 2.50°E
11  Equirectangular                   4.42%      4.42%      4.42%  46.99°N 2.50°E
12  Mercator                          8.55%      9.03%         0%  46.90°N 2.50°E

    Picture                          Inside    Outside  Off globe
    azimuthal-equal-area.ppm            520        680          0
    azimuthal-equidistant.ppm           520        680          0
    bonne.ppm                           520        680          0
    albers.ppm                          520        680          0
    stereographic.ppm                   518        682          0
    transverse-mercator.ppm             518        682          0
    orthographic.ppm                    520        680          0
    conformal-conic.ppm                 520        680          0
    cylindrical-equal-area.ppm          520        680          0
    mollweide.ppm                       568        632          0
    equirectangular.ppm                 520        680          0
    mercator.ppm                        520        680          0

Fairest: Lambert azimuthal equal-area, at 46.93°N 2.50°E.
All the maps are side by side in ranking.svg.
END
expect_refusal 'line 6, column 104' world.geojson --only NAME=Fiji --favor area
expect_refusal 'Frnace' world.geojson --only NAME=Spain --only NAME=Frnace --favor area

# Lesotho fills a hole that comes after it.
cat > africa.json <<'END'
{"type":"FeatureCollection","features":[
{"type":"Feature","properties":{"NAME":"Lesotho","CONTINENT":"Africa","CODE":426},"geometry":{"type":"Polygon","coordinates":[[[24,-31],[26,-31],[26,-28],[24,-28],[24,-31]]]}},
{"type":"Feature","properties":{"NAME":"South Africa","CONTINENT":"Africa","CODE":710},"geometry":{"type":"Polygon","coordinates":[[[18,-34],[32,-34],[32,-24],[18,-24],[18,-34]],[[24,-31],[26,-31],[26,-28],[24,-28],[24,-31]]]}},
{"type":"Feature","properties":{"NAME":"Madagascar","CONTINENT":"Africa","CODE":450},"geometry":{"type":"Polygon","coordinates":[[[44,-25],[50,-25],[50,-12],[44,-12],[44,-25]]]}},
{"type":"Feature","properties":{"NAME":"Spain","CONTINENT":"Europe","CODE":724},"geometry":{"type":"Polygon","coordinates":[[[-9,36],[0,36],[0,43],[-9,43],[-9,36]]]}}
]}
END
expect_printout africa.json --only CONTINENT=Africa --except CODE=450 --favor shape --width 40 <<'END'
The region is about 1,510,000 km², where shape matters more.

 #  Projection                        Score       Area      Shape  Center
 1  Stereographic                   0.0647%     0.205%         0%  28.94°S 25.00°E
 2  Lambert conformal conic         0.0718%     0.227%         0%  29.00°S 25.00°E, parallels 31.88°S 26.11°S
 3  Transverse Mercator              0.108%     0.342%         0%  28.92°S 25.00°E
 4  Azimuthal equidistant            0.121%    0.0682%     0.126%  28.96°S 25.00°E
 5  Lambert azimuthal equal-area     0.179%         0%     0.189%  28.97°S 25.00°E
 6  Albers equal-area conic          0.216%         0%     0.227%  29.05°S 25.00°E, parallels 31.93°S 26.16°S
 7  Bonne                            0.295%         0%     0.311%  29.00°S 25.00°E
 8  Orthographic                     0.365%     0.205%     0.379%  28.96°S 25.00°E
 9  Mercator                          1.78%      5.75%         0%  28.92°S 25.00°E
10  Equirectangular                   2.84%      2.84%      2.84%  29.09°S 25.00°E
11  Cylindrical equal-area            5.45%         0%      5.75%  29.09°S 25.00°E
12  Mollweide                         11.1%         0%      11.8%  28.92°S 25.00°E

    Picture                          Inside    Outside  Off globe
    stereographic.ppm                   818        382          0
    conformal-conic.ppm                 820        380          0
    transverse-mercator.ppm             818        382          0
    azimuthal-equidistant.ppm           818        382          0
    azimuthal-equal-area.ppm            818        382          0
    albers.ppm                          820        380          0
    bonne.ppm                           820        380          0
    orthographic.ppm                    818        382          0
    mercator.ppm                        832        368          0
    equirectangular.ppm                 832        368          0
    cylindrical-equal-area.ppm          832        368          0
    mollweide.ppm                       752        448          0

Fairest: Stereographic, at 28.94°S 25.00°E.
All the maps are side by side in ranking.svg.
END

# Two halves that meet at the date line, in a box across it.
printf '\357\273\277\n' > fiji
cat >> fiji <<'END'
  {"geometries": [{"coordinates": [[[[177, -19, 0], [180, -19, 0], [180, -16, 12.5], [177, -17, 0], [177, -19, 0]]], [[[-180, -19], [-178, -18], [-180, -16], [-180, -19]]]], "type": "MultiPolygon"}, {"type": "LineString", "coordinates": [[0, 0], [10, 10]]}, {"type": "Polygon", "coordinates": [[[176.9, -12.6], [177.2, -12.6], [177.2, -12.4], [176.9, -12.4], [176.9, -12.6]]]}], "bbox": [176.9, -19, -178, -12.4], "type": "GeometryCollection"}
END
expect_printout fiji --within 170,-25,-170,-15 --favor shape --width 40 <<'END'
The region is about 124,000 km², where shape matters more.

 #  Projection                        Score       Area      Shape  Center
 1  Lambert conformal conic        0.00511%    0.0162%         0%  17.67°S 179.50°E, parallels 18.38°S 16.95°S
 2  Stereographic                  0.00631%    0.0200%         0%  17.80°S 179.21°E
 3  Azimuthal equidistant           0.0111%   0.00666%    0.0115%  17.75°S 179.20°E
 4  Transverse Mercator             0.0130%    0.0412%         0%  17.71°S 179.22°E
 5  Albers equal-area conic         0.0153%         0%    0.0162%  17.67°S 179.50°E, parallels 18.38°S 16.95°S
 6  Lambert azimuthal equal-area    0.0163%         0%    0.0172%  17.74°S 179.20°E
 7  Bonne                           0.0199%         0%    0.0210%  17.81°S 179.17°E
 8  Orthographic                    0.0333%    0.0200%    0.0344%  17.75°S 179.20°E
 9  Mercator                         0.252%     0.800%         0%  17.71°S 179.50°E
10  Equirectangular                  0.399%     0.399%     0.399%  17.73°S 179.50°E
11  Cylindrical equal-area           0.759%         0%     0.800%  17.73°S 179.50°E
12  Mollweide                         17.8%         0%      18.9%  17.71°S 179.18°E

    Picture                          Inside    Outside  Off globe
    conformal-conic.ppm                 538        662          0
    stereographic.ppm                   538        662          0
    azimuthal-equidistant.ppm           538        662          0
    transverse-mercator.ppm             538        662          0
    albers.ppm                          538        662          0
    azimuthal-equal-area.ppm            538        662          0
    bonne.ppm                           538        662          0
    orthographic.ppm                    538        662          0
    mercator.ppm                        551        649          0
    equirectangular.ppm                 549        651          0
    cylindrical-equal-area.ppm          549        651          0
    mollweide.ppm                       640        560          0

Fairest: Lambert conformal conic, at 17.67°S 179.50°E, parallels 18.38°S 16.95°S.
All the maps are side by side in ranking.svg.
END

# Antarctica, closed along the pole by numbers that are just out of range.
cat > antarctica.geojson <<'END'
{"type": "Feature", "properties": {}, "geometry": {"type": "Polygon", "coordinates": [[[-180, -70], [-60, -66], [60, -68], [180.00000000000006, -70], [180.00000000000006, -90.00000000000003], [-180, -90.00000000000003], [-180, -70]]]}}
END
expect_printout antarctica.geojson --favor area --width 40 <<'END'
The region is about 18,600,000 km², where area matters more.

 #  Projection                        Score       Area      Shape  Center
 1  Lambert azimuthal equal-area     0.679%         0%      2.16%  88.42°S 30.99°W
 2  Azimuthal equidistant            0.818%     0.719%      1.43%  88.42°S 30.99°W
 3  Stereographic                     2.06%      2.17%         0%  88.42°S 30.99°W
 4  Orthographic                      2.52%      2.22%      4.43%  88.42°S 30.99°W
 5  Transverse Mercator               3.55%      3.75%         0%  75.29°S 66.88°W
 6  Albers equal-area conic          0.470%         0%      1.49%  84.45°S 0.00°E, parallels 89.73°S 79.17°S (cuts the region)
 7  Lambert conformal conic           1.07%      1.13%         0%  78.44°S 0.00°E, parallels 83.72°S 73.16°S (cuts the region)
 8  Bonne                             1.33%         0%      4.25%  81.00°S 27.07°W (cuts the region)
 9  Cylindrical equal-area            37.0%         0%       171%  76.70°S 0.00°E (cuts the region)
10  Equirectangular                   64.5%      64.5%      64.5%  76.70°S 0.00°E (cuts the region)
11  Mollweide                         69.9%         0%       434%  75.29°S 22.81°W (cuts the region)
 -  Mercator                              -          -          -  can't show the whole region

    Picture                          Inside    Outside  Off globe
    azimuthal-equal-area.ppm            544        656          0
    azimuthal-equidistant.ppm           544        656          0
    stereographic.ppm                   544        656          0
    orthographic.ppm                    544        656          0
    transverse-mercator.ppm             536        664          0
    albers.ppm                          557        630         13
    conformal-conic.ppm                 557        629         14
    bonne.ppm                           544        647          9
    cylindrical-equal-area.ppm          291        429        480
    equirectangular.ppm                 333        387        480
    mollweide.ppm                        58        558        584
    mercator.ppm                        208        572        420

Fairest: Lambert azimuthal equal-area, at 88.42°S 30.99°W.
Albers equal-area conic stretches less, but cuts the region open.
All the maps are side by side in ranking.svg.
END
