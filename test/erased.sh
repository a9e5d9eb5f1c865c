#!/bin/sh
# Land that a hole erases has no say in what's printed or saved.
set -e
examples=$(dirname "$0")/../examples

# Ranks the file `region`, and then just its first outline, which has four corners.
rank_with_and_without() {
  "$PROGRAM" region --favor shape --width 40 -o with > out
  head -n 5 region > first
  mv first region
  "$PROGRAM" region --favor shape --width 40 -o without | diff - out
  diff -r with without
}

cat > region <<'END'
outline France
43 -2
43 7
51 7
51 -2
outline New Caledonia
-22 164
-22 167
-20 167
-20 164
hole
-30 160
-30 170
-10 170
-10 160
END
rank_with_and_without
diff - out <<'END'
The region is about 607,000 km², where shape matters more.

 #  Projection                        Score       Area      Shape  Center
 1  Stereographic                   0.0267%    0.0843%         0%  46.94°N 2.50°E
 2  Transverse Mercator             0.0274%    0.0865%         0%  46.90°N 2.50°E
 3  Lambert conformal conic         0.0460%     0.145%         0%  46.99°N 2.50°E, parallels 44.69°N 49.30°N
 4  Azimuthal equidistant           0.0495%    0.0281%    0.0514%  46.93°N 2.50°E
 5  Lambert azimuthal equal-area    0.0731%         0%    0.0771%  46.93°N 2.50°E
 6  Bonne                            0.118%         0%     0.125%  47.00°N 2.50°E
 7  Albers equal-area conic          0.138%         0%     0.145%  47.06°N 2.50°E, parallels 44.75°N 49.37°N
 8  Orthographic                     0.149%    0.0844%     0.154%  46.93°N 2.50°E
 9  Mercator                          2.77%      9.03%         0%  46.90°N 2.50°E
10  Equirectangular                   4.42%      4.42%      4.42%  46.99°N 2.50°E
11  Cylindrical equal-area            8.55%         0%      9.03%  46.99°N 2.50°E
12  Mollweide                         8.63%         0%      9.12%  46.90°N 2.50°E

    Picture                          Inside    Outside  Off globe
    stereographic.ppm                   518        682          0
    transverse-mercator.ppm             518        682          0
    conformal-conic.ppm                 520        680          0
    azimuthal-equidistant.ppm           520        680          0
    azimuthal-equal-area.ppm            520        680          0
    bonne.ppm                           520        680          0
    albers.ppm                          520        680          0
    orthographic.ppm                    520        680          0
    mercator.ppm                        520        680          0
    equirectangular.ppm                 520        680          0
    cylindrical-equal-area.ppm          520        680          0
    mollweide.ppm                       568        632          0

Fairest: Stereographic, at 46.94°N 2.50°E.
All the maps are side by side in ranking.svg.
END

cat > region <<'END'
outline Chile
-55 -75
-55 -68
-18 -68
-18 -75
outline Wedge
-90 -90
-90 -53
-65 -53
-65 -90
hole
-90 -100
-90 -40
-60 -40
-60 -100
END
rank_with_and_without
diff - out <<'END'
The region is about 2,530,000 km², where shape matters more.

 #  Projection                        Score       Area      Shape  Center
 1  Transverse Mercator             0.0248%    0.0786%         0%  35.02°S 71.50°W
 2  Stereographic                    0.488%      1.55%         0%  35.86°S 71.50°W
 3  Bonne                            0.499%         0%     0.527%  36.45°S 71.50°W
 4  Azimuthal equidistant            0.753%     0.514%     0.775%  35.60°S 71.50°W
 5  Lambert conformal conic          0.998%      3.19%         0%  36.40°S 71.50°W, parallels 46.90°S 25.90°S
 6  Lambert azimuthal equal-area      1.10%         0%      1.16%  35.58°S 71.50°W
 7  Orthographic                      2.30%      1.57%      2.37%  35.61°S 71.50°W
 8  Albers equal-area conic           3.03%         0%      3.19%  37.43°S 71.50°W, parallels 47.93°S 26.93°S
 9  Mercator                          9.20%      32.1%         0%  35.02°S 71.50°W
10  Mollweide                         11.2%         0%      11.9%  35.02°S 71.50°W
11  Equirectangular                   14.9%      14.9%      14.9%  37.07°S 71.50°W
12  Cylindrical equal-area            30.2%         0%      32.1%  37.07°S 71.50°W

    Picture                          Inside    Outside  Off globe
    transverse-mercator.ppm             102      1,098          0
    stereographic.ppm                   102      1,098          0
    bonne.ppm                           102      1,098          0
    azimuthal-equidistant.ppm           102      1,098          0
    conformal-conic.ppm                 104      1,096          0
    azimuthal-equal-area.ppm            102      1,098          0
    orthographic.ppm                    102      1,098          0
    albers.ppm                          104      1,096          0
    mercator.ppm                        104      1,096          0
    mollweide.ppm                       104      1,096          0
    equirectangular.ppm                 104      1,096          0
    cylindrical-equal-area.ppm          104      1,096          0

Fairest: Transverse Mercator, at 35.02°S 71.50°W.
All the maps are side by side in ranking.svg.
END

# Russia without what's east of 60°E, which leaves land from 27.9°E.
cat "$examples/russia.txt" - > west <<'END'
hole
30 60
30 130
30 -160
85 -160
85 130
85 60
END
"$PROGRAM" west --favor area --width 16 > out
grep -q 'Albers.*°N 43\.95°E' out
