#!/bin/sh
# A map at a pole or on the equator is judged as the map that's printed.
set -e

# A conformal conic with a parallel at the pole is the polar stereographic.
cat > arctic.txt <<'END'
outline
68 -180
68 -80
68 20
88 20
88 -80
88 -180
END
"$PROGRAM" arctic.txt --favor shape --round 10 --width 40 > out
diff - out <<'END'
The region is about 10,200,000 km², where shape matters more.

 #  Projection                        Score       Area      Shape  Center
 1  Stereographic                    0.674%      2.15%         0%  90.00°N 80.00°W
 2  Lambert conformal conic          0.674%      2.15%         0%  80.00°N 80.00°W, parallels 70.00°N 90.00°N
 3  Azimuthal equidistant             1.11%     0.714%      1.15%  80.00°N 80.00°W
 4  Transverse Mercator               1.14%      3.66%         0%  80.00°N 130.00°W
 5  Albers equal-area conic           1.53%         0%      1.62%  80.00°N 80.00°W, parallels 70.00°N 90.00°N
 6  Lambert azimuthal equal-area      1.64%         0%      1.73%  80.00°N 80.00°W
 7  Bonne                             2.35%         0%      2.48%  80.00°N 80.00°W
 8  Orthographic                      3.43%      2.20%      3.54%  80.00°N 80.00°W
 9  Mercator                          32.4%       143%         0%  80.00°N 80.00°W
10  Equirectangular                   69.3%      55.9%      70.7%  80.00°N 80.00°W
11  Cylindrical equal-area             176%         0%       191%  80.00°N 80.00°W
12  Mollweide                          227%         0%       249%  80.00°N 80.00°W

    Picture                          Inside    Outside  Off globe
    stereographic.ppm                   534        666          0
    conformal-conic.ppm                 534        666          0
    azimuthal-equidistant.ppm           528        672          0
    transverse-mercator.ppm             351        849          0
    albers.ppm                          518        678          4
    azimuthal-equal-area.ppm            530        670          0
    bonne.ppm                           526        674          0
    orthographic.ppm                    536        664          0
    mercator.ppm                        864        336          0
    equirectangular.ppm                 720        360        120
    cylindrical-equal-area.ppm          864        216        120
    mollweide.ppm                       100        568        532

Fairest: Stereographic, at 90.00°N 80.00°W.
All the maps are side by side in ranking.svg.
END

# One that's centered on the equator is Mercator's.
cat > gore.txt <<'END'
outline
-80 -60
-80 20
90 20
90 -60
END
"$PROGRAM" gore.txt --favor shape --round 10 --width 40 > out
diff - out <<'END'
The region is about 112,000,000 km², where shape matters more.

 #  Projection                        Score       Area      Shape  Center
 1  Transverse Mercator               3.94%      13.0%         0%  0.00°N 20.00°W
 2  Stereographic                     8.50%      29.4%         0%  0.00°N 20.00°W
 3  Azimuthal equidistant             13.7%      8.84%      14.2%  0.00°N 20.00°W
 4  Lambert azimuthal equal-area      21.0%         0%      22.3%  0.00°N 20.00°W
 5  Bonne                             24.3%         0%      25.8%  0.00°N 20.00°W
 6  Mollweide                         36.1%         0%      38.4%  0.00°N 20.00°W
 7  Equirectangular                   47.0%      46.9%      47.0%  40.00°S 20.00°W
 8  Albers equal-area conic            108%         0%       116%  0.00°N 20.00°W, parallels 40.00°S 40.00°N
 9  Cylindrical equal-area             108%         0%       116%  40.00°S 20.00°W
 -  Orthographic                          -          -          -  can't show the whole region
 -  Lambert conformal conic               -          -          -  can't show the whole region
 -  Mercator                              -          -          -  can't show the whole region

    Picture                          Inside    Outside  Off globe
    transverse-mercator.ppm             242        958          0
    stereographic.ppm                   192      1,008          0
    azimuthal-equidistant.ppm           238        962          0
    azimuthal-equal-area.ppm            260        766        174
    bonne.ppm                           214        634        352
    mollweide.ppm                       256        720        224
    equirectangular.ppm                 260        860         80
    albers.ppm                          260        780        160
    cylindrical-equal-area.ppm          260        780        160
    orthographic.ppm                    404        236        560
    conformal-conic.ppm                 232        848        120
    mercator.ppm                        240        900         60

Fairest: Transverse Mercator, at 0.00°N 20.00°W.
All the maps are side by side in ranking.svg.
END

# A cylinder at a pole has no width.
printf 'outline\n86 10\n86 40\n88 40\n88 10\n' > high.txt
"$PROGRAM" high.txt --favor area --round 10 --width 40 > out
for title in 'Mercator' 'Cylindrical equal-area' 'Equirectangular'; do
  grep -q "^ -  $title  .*can't show the whole region" out
done
