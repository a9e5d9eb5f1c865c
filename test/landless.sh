#!/bin/sh
# A polygon or an outline that covers no land has no say.
set -e

# An islet that has collapsed to a point.
cat > simplified.geojson <<'END'
{"type":"MultiPolygon","coordinates":[
[[[0,40],[2,40],[2,50],[0,50],[0,40]]],
[[[-176,-44],[-176,-44],[-176,-44],[-176,-44]]]]}
END
"$PROGRAM" simplified.geojson --favor shape --width 40 > out
diff - out <<'END'
The region is about 175,000 km², where shape matters more.

 #  Projection                        Score       Area      Shape  Center
 1  Transverse Mercator            0.00146%   0.00461%         0%  44.85°N 1.00°E
 2  Bonne                           0.0341%         0%    0.0359%  45.00°N 1.00°E
 3  Stereographic                   0.0359%     0.113%         0%  44.94°N 1.00°E
 4  Azimuthal equidistant           0.0556%    0.0378%    0.0573%  44.91°N 1.00°E
 5  Lambert conformal conic         0.0718%     0.227%         0%  44.99°N 1.00°E, parallels 42.11°N 47.87°N
 6  Lambert azimuthal equal-area    0.0815%         0%    0.0859%  44.91°N 1.00°E
 7  Orthographic                     0.167%     0.114%     0.172%  44.91°N 1.00°E
 8  Albers equal-area conic          0.216%         0%     0.227%  45.09°N 1.00°E, parallels 42.21°N 47.97°N
 9  Mercator                          3.24%      10.6%         0%  44.85°N 1.00°E
10  Equirectangular                   5.17%      5.17%      5.17%  45.00°N 1.00°E
11  Mollweide                         6.24%         0%      6.59%  44.85°N 1.00°E
12  Cylindrical equal-area            10.0%         0%      10.6%  45.00°N 1.00°E

    Picture                          Inside    Outside  Off globe
    transverse-mercator.ppm             104      1,096          0
    bonne.ppm                           104      1,096          0
    stereographic.ppm                   104      1,096          0
    azimuthal-equidistant.ppm           104      1,096          0
    conformal-conic.ppm                 104      1,096          0
    azimuthal-equal-area.ppm            104      1,096          0
    orthographic.ppm                    104      1,096          0
    albers.ppm                          104      1,096          0
    mercator.ppm                        104      1,096          0
    equirectangular.ppm                 104      1,096          0
    mollweide.ppm                       104      1,096          0
    cylindrical-equal-area.ppm          104      1,096          0

Fairest: Transverse Mercator, at 44.85°N 1.00°E.
All the maps are side by side in ranking.svg.
END

# One that has collapsed to a line. A name may have a number in it, or be one.
cat > chile.txt <<'END'
outline Region 1
-18 -70.3
-18 -69
-23 -67
-33 -70
-52 -72
-55 -67
-53 -75
-37 -73.5
outline 2
-27 -109.5
-27.2 -109.3
-27.1 -109.4
END
"$PROGRAM" chile.txt --favor shape --width 40 > out
diff - out <<'END'
The region is about 1,120,000 km², where shape matters more.

 #  Projection                        Score       Area      Shape  Center
 1  Transverse Mercator             0.0188%    0.0596%         0%  34.74°S 70.59°W
 2  Bonne                            0.390%         0%     0.411%  43.23°S 69.92°W
 3  Stereographic                    0.397%      1.26%         0%  34.14°S 38.30°W
 4  Azimuthal equidistant            0.706%     0.480%     0.727%  35.64°S 70.67°W
 5  Lambert conformal conic          0.922%      2.95%         0%  36.49°S 71.00°W, parallels 46.70°S 26.28°S
 6  Lambert azimuthal equal-area      1.04%         0%      1.09%  35.60°S 70.71°W
 7  Orthographic                      2.16%      1.46%      2.22%  35.65°S 70.66°W
 8  Albers equal-area conic           2.80%         0%      2.95%  37.42°S 71.00°W, parallels 47.63°S 27.21°S
 9  Mercator                          8.95%      31.1%         0%  34.74°S 71.00°W
10  Mollweide                         11.1%         0%      11.7%  34.74°S 71.90°W
11  Equirectangular                   14.5%      14.5%      14.5%  36.71°S 71.00°W
12  Cylindrical equal-area            29.3%         0%      31.1%  36.71°S 71.00°W

    Picture                          Inside    Outside  Off globe
    transverse-mercator.ppm              44      1,156          0
    bonne.ppm                            45      1,155          0
    stereographic.ppm                    53      1,147          0
    azimuthal-equidistant.ppm            45      1,155          0
    conformal-conic.ppm                  46      1,154          0
    azimuthal-equal-area.ppm             45      1,155          0
    orthographic.ppm                     45      1,155          0
    albers.ppm                           46      1,154          0
    mercator.ppm                         47      1,153          0
    mollweide.ppm                        44      1,156          0
    equirectangular.ppm                  46      1,154          0
    cylindrical-equal-area.ppm           47      1,153          0

Fairest: Transverse Mercator, at 34.74°S 70.59°W.
All the maps are side by side in ranking.svg.
END
