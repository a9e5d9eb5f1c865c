#!/bin/sh
# Regions that go round the globe, written in the ways that aren't refused.
set -e

# A band with corners along both sides.
cat > band <<'END'
outline
30 -180
30 -60
30 60
30 180
50 180
50 60
50 -60
50 -180
END
"$PROGRAM" band --favor area --width 40 > out
diff - out <<'END'
The region is about 67,900,000 km², where area matters more.

 #  Projection                        Score       Area      Shape  Center
 1  Azimuthal equidistant             5.41%      3.15%      14.8%  90.00°N 0.00°E
 2  Lambert azimuthal equal-area      6.84%         0%      23.3%  90.00°N 0.00°E
 3  Stereographic                     9.35%      9.88%         0%  90.00°N 0.00°E
 4  Orthographic                      21.1%      13.0%      61.7%  90.00°N 0.00°E
 5  Transverse Mercator               39.1%      41.6%         0%  90.00°N 2.07°E
 6  Albers equal-area conic          0.288%         0%     0.915%  40.31°N 0.00°E, parallels 34.57°N 46.05°N (cuts the region)
 7  Lambert conformal conic          0.867%     0.915%         0%  39.98°N 0.00°E, parallels 34.24°N 45.72°N (cuts the region)
 8  Bonne                             4.51%         0%      15.0%  40.00°N 0.00°E (cuts the region)
 9  Cylindrical equal-area            5.50%         0%      18.5%  40.11°N 0.00°E (cuts the region)
10  Equirectangular                   8.84%      8.84%      8.84%  40.11°N 0.00°E (cuts the region)
11  Mercator                          17.4%      18.5%         0%  39.51°N 0.00°E (cuts the region)
12  Mollweide                         24.9%         0%       102%  39.51°N 0.00°E (cuts the region)

    Picture                          Inside    Outside  Off globe
    azimuthal-equidistant.ppm           292        908          0
    azimuthal-equal-area.ppm            284        916          0
    stereographic.ppm                   324        876          0
    orthographic.ppm                    240        492        468
    transverse-mercator.ppm             428        772          0
    albers.ppm                          270        622        308
    conformal-conic.ppm                 270        722        208
    bonne.ppm                           268        614        318
    cylindrical-equal-area.ppm           72        612        516
    equirectangular.ppm                  72        684        444
    mercator.ppm                         72      1,008        120
    mollweide.ppm                        66        517        617

Fairest: Azimuthal equidistant, at 90.00°N 0.00°E.
Albers equal-area conic stretches less, but cuts the region open.
All the maps are side by side in ranking.svg.
END

# A coast that's closed by an edge from 180 to -180 along the pole.
cat > coast <<'END'
outline
-70 -180
-66 -60
-68 60
-70 180
-90 180
-90 -180
END
"$PROGRAM" coast --favor area --width 40 > out
diff - out <<'END'
The region is about 18,600,000 km², where area matters more.

 #  Projection                        Score       Area      Shape  Center
 1  Lambert azimuthal equal-area     0.679%         0%      2.16%  88.42°S 30.99°W
 2  Azimuthal equidistant            0.818%     0.719%      1.43%  88.42°S 30.99°W
 3  Stereographic                     2.06%      2.17%         0%  88.42°S 30.99°W
 4  Orthographic                      2.52%      2.22%      4.43%  88.42°S 30.99°W
 5  Transverse Mercator               3.55%      3.75%         0%  75.29°S 66.88°W
 6  Albers equal-area conic          0.470%         0%      1.49%  84.45°S 0.00°E, parallels 89.73°S 79.17°S (cuts the region)
 7  Lambert conformal conic           1.07%      1.13%         0%  78.44°S 0.00°E, parallels 83.72°S 73.16°S (cuts the region)
 8  Bonne                             1.33%         0%      4.25%  81.00°S 27.07°W (cuts the region)
 9  Cylindrical equal-area            37.0%         0%       171%  76.70°S 0.00°E (cuts the region)
10  Equirectangular                   64.5%      64.5%      64.5%  76.70°S 0.00°E (cuts the region)
11  Mollweide                         69.9%         0%       434%  75.29°S 22.81°W (cuts the region)
 -  Mercator                              -          -          -  can't show the whole region

    Picture                          Inside    Outside  Off globe
    azimuthal-equal-area.ppm            544        656          0
    azimuthal-equidistant.ppm           544        656          0
    stereographic.ppm                   544        656          0
    orthographic.ppm                    544        656          0
    transverse-mercator.ppm             536        664          0
    albers.ppm                          557        630         13
    conformal-conic.ppm                 557        629         14
    bonne.ppm                           544        647          9
    cylindrical-equal-area.ppm          291        429        480
    equirectangular.ppm                 333        387        480
    mollweide.ppm                        58        558        584
    mercator.ppm                        208        572        420

Fairest: Lambert azimuthal equal-area, at 88.42°S 30.99°W.
Albers equal-area conic stretches less, but cuts the region open.
All the maps are side by side in ranking.svg.
END
