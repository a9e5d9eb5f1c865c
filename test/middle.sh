#!/bin/sh
# Where every meridian scores alike, a map is centered on the middle one of the land.
set -e
examples=$(dirname "$0")/../examples

# Runs the program, and expects it to print what's on standard input.
expect_printout() {
  "$PROGRAM" "$@" > out
  diff - out
}

# Russia runs from 27.9°E to 169.7°W.
expect_printout "$examples/russia.txt" --favor area --width 40 <<'END'
The region is about 17,000,000 km², where area matters more.

 #  Projection                        Score       Area      Shape  Center
 1  Albers equal-area conic          0.571%         0%      1.82%  62.81°N 109.10°E, parallels 55.87°N 69.76°N
 2  Lambert azimuthal equal-area      1.21%         0%      3.89%  67.49°N 94.26°E
 3  Bonne                             1.29%         0%      4.15%  61.80°N 92.61°E
 4  Azimuthal equidistant             1.72%      1.59%      2.63%  70.61°N 92.37°E
 5  Lambert conformal conic           1.73%      1.82%         0%  60.87°N 109.10°E, parallels 53.93°N 67.82°N
 6  Stereographic                     4.61%      4.86%         0%  72.07°N 91.54°E
 7  Orthographic                      5.50%      5.10%      8.36%  70.45°N 92.29°E
 8  Transverse Mercator               9.17%      9.68%         0%  60.21°N 87.57°E
 9  Cylindrical equal-area            15.2%         0%      56.5%  61.22°N 109.10°E
10  Mollweide                         20.0%         0%      77.8%  60.21°N 100.33°E
11  Equirectangular                   25.1%      25.1%      25.1%  61.22°N 109.10°E
12  Mercator                          52.9%      56.5%         0%  60.21°N 109.10°E

    Picture                          Inside    Outside  Off globe
    albers.ppm                          343        830         27
    azimuthal-equal-area.ppm            352        848          0
    bonne.ppm                           353        818         29
    azimuthal-equidistant.ppm           349        851          0
    conformal-conic.ppm                 342        857          1
    stereographic.ppm                   340        860          0
    orthographic.ppm                    364        836          0
    transverse-mercator.ppm             342        858          0
    cylindrical-equal-area.ppm          274        726        200
    mollweide.ppm                       202        702        296
    equirectangular.ppm                 288        872         40
    mercator.ppm                        315        885          0

Fairest: Albers equal-area conic, at 62.81°N 109.10°E, parallels 55.87°N 69.76°N.
All the maps are side by side in ranking.svg.
END

# The United States, with Alaska reaching past the date line, run from 173°E to 68°W.
cat > usa.txt <<'END'
outline
49 -124
49 -95
45 -83
47 -68
35 -76
25 -81
30 -85
26 -97
33 -118
40 -124
outline
71 -157
70 -141
60 -141
52 173
59 -160
66 -168
END
expect_printout usa.txt --favor shape --width 40 <<'END'
The region is about 10,400,000 km², where shape matters more.

 #  Projection                        Score       Area      Shape  Center
 1  Lambert conformal conic           1.24%      3.98%         0%  49.07°N 127.50°W, parallels 38.53°N 59.61°N
 2  Stereographic                     1.26%      4.04%         0%  57.61°N 102.95°W
 3  Transverse Mercator               1.99%      6.43%         0%  42.37°N 102.10°W
 4  Azimuthal equidistant             2.48%      1.56%      2.56%  50.18°N 106.87°W
 5  Lambert azimuthal equal-area      3.67%         0%      3.87%  49.94°N 106.81°W
 6  Albers equal-area conic           4.00%         0%      4.22%  50.59°N 127.50°W, parallels 40.05°N 61.13°N
 7  Bonne                             4.44%         0%      4.69%  59.86°N 97.34°W
 8  Orthographic                      7.91%      4.93%      8.18%  50.38°N 107.13°W
 9  Mercator                          15.1%      55.9%         0%  42.37°N 127.50°W
10  Equirectangular                   24.9%      24.9%      24.9%  44.65°N 127.50°W
11  Mollweide                         31.2%         0%      33.1%  42.37°N 119.00°W
12  Cylindrical equal-area            52.4%         0%      55.9%  44.65°N 127.50°W

    Picture                          Inside    Outside  Off globe
    conformal-conic.ppm                 189      1,011          0
    stereographic.ppm                   195      1,005          0
    transverse-mercator.ppm             170      1,030          0
    azimuthal-equidistant.ppm           228        972          0
    azimuthal-equal-area.ppm            236        964          0
    albers.ppm                          188      1,006          6
    bonne.ppm                           173      1,027          0
    orthographic.ppm                    235        965          0
    mercator.ppm                        167      1,033          0
    equirectangular.ppm                 143      1,057          0
    mollweide.ppm                       157        978         65
    cylindrical-equal-area.ppm          143        897        160

Fairest: Lambert conformal conic, at 49.07°N 127.50°W, parallels 38.53°N 59.61°N.
All the maps are side by side in ranking.svg.
END

# The middle is itself past the date line.
cat > fiji.txt <<'END'
outline
-14 173
-15 -171
-22 -176
-20 176
END
expect_printout fiji.txt --favor area --width 40 <<'END'
The region is about 937,000 km², where area matters more.

 #  Projection                        Score       Area      Shape  Center
 1  Albers equal-area conic         0.0341%         0%     0.108%  17.70°S 179.00°W, parallels 19.61°S 15.80°S
 2  Lambert azimuthal equal-area    0.0487%         0%     0.154%  17.18°S 179.17°W
 3  Bonne                           0.0570%         0%     0.180%  16.73°S 178.92°W
 4  Azimuthal equidistant           0.0678%    0.0625%     0.104%  16.73°S 179.14°W
 5  Lambert conformal conic          0.102%     0.108%         0%  17.69°S 179.00°W, parallels 19.59°S 15.78°S
 6  Stereographic                    0.178%     0.187%         0%  16.56°S 179.13°W
 7  Orthographic                     0.204%     0.188%     0.312%  16.73°S 179.14°W
 8  Transverse Mercator              0.364%     0.383%         0%  17.42°S 179.19°W
 9  Cylindrical equal-area           0.673%         0%      2.14%  17.53°S 179.00°W
10  Equirectangular                   1.07%      1.07%      1.07%  17.53°S 179.00°W
11  Mercator                          2.03%      2.14%         0%  17.42°S 179.00°W
12  Mollweide                         5.66%         0%      19.0%  17.42°S 179.05°W

    Picture                          Inside    Outside  Off globe
    albers.ppm                          391        809          0
    azimuthal-equal-area.ppm            392        808          0
    bonne.ppm                           391        809          0
    azimuthal-equidistant.ppm           391        809          0
    conformal-conic.ppm                 391        809          0
    stereographic.ppm                   389        811          0
    orthographic.ppm                    393        807          0
    transverse-mercator.ppm             390        810          0
    cylindrical-equal-area.ppm          400        800          0
    equirectangular.ppm                 400        800          0
    mercator.ppm                        399        801          0
    mollweide.ppm                       469        731          0

Fairest: Albers equal-area conic, at 17.70°S 179.00°W, parallels 19.61°S 15.80°S.
All the maps are side by side in ranking.svg.
END

# Only the chosen feature has a say.
cat > pacific.geojson <<'END'
{"type": "FeatureCollection", "features": [{"type": "Feature", "properties": {"NAME": "Australia"}, "geometry": {"type": "MultiPolygon", "coordinates": [[[[142, -11], [153, -25], [149, -38], [131, -32], [116, -35], [114, -22], [131, -12], [140, -17], [142, -11]]]]}}, {"type": "Feature", "properties": {"NAME": "Fiji"}, "geometry": {"type": "MultiPolygon", "coordinates": [[[[173, -14], [189, -15], [184, -22], [176, -20], [173, -14]]]]}}]}
END
expect_printout pacific.geojson --only NAME=Australia --favor shape --width 40 <<'END'
The region is about 7,470,000 km², where shape matters more.

 #  Projection                        Score       Area      Shape  Center
 1  Lambert conformal conic          0.332%      1.05%         0%  24.71°S 133.50°E, parallels 30.40°S 19.03°S
 2  Stereographic                    0.375%      1.19%         0%  26.36°S 133.62°E
 3  Azimuthal equidistant            0.685%     0.398%     0.710%  25.59°S 133.74°E
 4  Transverse Mercator              0.732%      2.33%         0%  24.75°S 133.37°E
 5  Albers equal-area conic          0.997%         0%      1.05%  24.96°S 133.50°E, parallels 30.65°S 19.27°S
 6  Lambert azimuthal equal-area      1.01%         0%      1.07%  25.56°S 133.75°E
 7  Bonne                             1.35%         0%      1.42%  26.23°S 135.06°E
 8  Orthographic                      2.09%      1.21%      2.16%  25.60°S 133.74°E
 9  Mercator                          2.97%      9.69%         0%  24.75°S 133.50°E
10  Equirectangular                   4.73%      4.73%      4.73%  25.48°S 133.50°E
11  Cylindrical equal-area            9.17%         0%      9.69%  25.48°S 133.50°E
12  Mollweide                         14.7%         0%      15.5%  24.75°S 134.26°E

    Picture                          Inside    Outside  Off globe
    conformal-conic.ppm                 549        651          0
    stereographic.ppm                   551        649          0
    azimuthal-equidistant.ppm           554        646          0
    transverse-mercator.ppm             550        650          0
    albers.ppm                          560        640          0
    azimuthal-equal-area.ppm            554        646          0
    bonne.ppm                           556        644          0
    orthographic.ppm                    555        645          0
    mercator.ppm                        568        632          0
    equirectangular.ppm                 574        626          0
    cylindrical-equal-area.ppm          576        624          0
    mollweide.ppm                       504        696          0

Fairest: Lambert conformal conic, at 24.71°S 133.50°E, parallels 30.40°S 19.03°S.
All the maps are side by side in ranking.svg.
END

# Only the land within the box has a say.
cat > wedge.txt <<'END'
outline
40 20
70 20
56 140
54 140
END
expect_printout wedge.txt --within 0,0,80,90 --favor area --width 40 <<'END'
The region is about 9,720,000 km², where area matters more.

 #  Projection                        Score       Area      Shape  Center
 1  Lambert azimuthal equal-area     0.430%         0%      1.37%  54.77°N 46.98°E
 2  Albers equal-area conic          0.467%         0%      1.49%  55.95°N 50.00°E, parallels 49.14°N 62.75°N
 3  Azimuthal equidistant            0.575%     0.525%     0.909%  54.47°N 47.11°E
 4  Bonne                            0.611%         0%      1.95%  55.00°N 41.42°E
 5  Lambert conformal conic           1.40%      1.47%         0%  54.90°N 50.00°E, parallels 48.09°N 61.71°N
 6  Stereographic                     1.50%      1.58%         0%  54.38°N 47.14°E
 7  Orthographic                      1.76%      1.61%      2.78%  54.46°N 47.11°E
 8  Transverse Mercator               2.92%      3.08%         0%  53.80°N 47.68°E
 9  Mollweide                         9.60%         0%      33.6%  53.80°N 47.07°E
10  Cylindrical equal-area            11.5%         0%      41.2%  54.68°N 50.00°E
11  Equirectangular                   18.8%      18.8%      18.8%  54.68°N 50.00°E
12  Mercator                          38.7%      41.2%         0%  53.80°N 50.00°E

    Picture                          Inside    Outside  Off globe
    azimuthal-equal-area.ppm            547        653          0
    albers.ppm                          533        667          0
    azimuthal-equidistant.ppm           544        656          0
    bonne.ppm                           565        635          0
    conformal-conic.ppm                 531        669          0
    stereographic.ppm                   540        660          0
    orthographic.ppm                    553        647          0
    transverse-mercator.ppm             534        666          0
    mollweide.ppm                       500        700          0
    cylindrical-equal-area.ppm          648        552          0
    equirectangular.ppm                 606        594          0
    mercator.ppm                        554        646          0

Fairest: Lambert azimuthal equal-area, at 54.77°N 46.98°E.
All the maps are side by side in ranking.svg.
END

# The Arctic goes right round the globe, and its azimuthal maps are at the pole.
cat > arctic.txt <<'END'
outline
66.5 0
66.5 120
66.5 -120
END
expect_printout arctic.txt --favor shape --width 40 <<'END'
The region is about 21,200,000 km², where shape matters more.

 #  Projection                        Score       Area      Shape  Center
 1  Stereographic                    0.776%      2.47%         0%  90.00°N 0.00°E
 2  Transverse Mercator               1.36%      4.36%         0%  74.38°N 0.00°E
 3  Azimuthal equidistant             1.57%     0.817%      1.63%  90.00°N 0.00°E
 4  Lambert azimuthal equal-area      2.33%         0%      2.46%  90.00°N 0.00°E
 5  Orthographic                      4.87%      2.53%      5.07%  90.00°N 0.00°E
 6  Lambert conformal conic          0.386%      1.23%         0%  77.80°N 0.00°E, parallels 72.26°N 83.35°N (cuts the region)
 7  Albers equal-area conic           1.59%         0%      1.68%  84.13°N 0.00°E, parallels 78.59°N 89.68°N (cuts the region)
 8  Bonne                             5.19%         0%      5.48%  79.78°N 0.00°E (cuts the region)
 9  Equirectangular                   64.0%      64.0%      64.0%  75.85°N 0.00°E (cuts the region)
10  Cylindrical equal-area             156%         0%       169%  75.85°N 0.00°E (cuts the region)
11  Mollweide                          388%         0%       432%  74.38°N 0.00°E (cuts the region)
 -  Mercator                              -          -          -  can't show the whole region

    Picture                          Inside    Outside  Off globe
    stereographic.ppm                   540        660          0
    transverse-mercator.ppm             556        644          0
    azimuthal-equidistant.ppm           540        660          0
    azimuthal-equal-area.ppm            540        660          0
    orthographic.ppm                    540        660          0
    conformal-conic.ppm                 530        656         14
    albers.ppm                          540        660          0
    bonne.ppm                           534        652         14
    equirectangular.ppm                 360        360        480
    cylindrical-equal-area.ppm          288        396        516
    mollweide.ppm                        50        556        594
    mercator.ppm                        208        572        420

Fairest: Stereographic, at 90.00°N 0.00°E.
Lambert conformal conic stretches less, but cuts the region open.
All the maps are side by side in ranking.svg.
END
