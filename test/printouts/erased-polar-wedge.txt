# A wedge that reaches the pole has no say once a hole erases it.
test/inputs/chile-and-erased-wedge.txt --favor shape --width 40
The region is about 2,530,000 km², where shape matters more.

 #  Projection                        Score       Area      Shape  Center
 1  Transverse Mercator             0.0248%    0.0786%         0%  35.02°S 71.50°W
 2  Stereographic                    0.488%      1.55%         0%  35.86°S 71.50°W
 3  Bonne                            0.499%         0%     0.527%  36.45°S 71.50°W
 4  Azimuthal equidistant            0.753%     0.514%     0.775%  35.60°S 71.50°W
 5  Lambert conformal conic          0.998%      3.19%         0%  36.40°S 71.50°W, parallels 46.90°S 25.90°S
 6  Lambert azimuthal equal-area      1.10%         0%      1.16%  35.58°S 71.50°W
 7  Orthographic                      2.30%      1.57%      2.37%  35.61°S 71.50°W
 8  Albers equal-area conic           3.03%         0%      3.19%  37.43°S 71.50°W, parallels 47.93°S 26.93°S
 9  Mercator                          9.20%      32.1%         0%  35.02°S 71.50°W
10  Mollweide                         11.2%         0%      11.9%  35.02°S 71.50°W
11  Equirectangular                   14.9%      14.9%      14.9%  37.07°S 71.50°W
12  Cylindrical equal-area            30.2%         0%      32.1%  37.07°S 71.50°W

    Picture                          Inside    Outside  Off globe
    transverse-mercator.ppm             102      1,098          0
    stereographic.ppm                   102      1,098          0
    bonne.ppm                           102      1,098          0
    azimuthal-equidistant.ppm           102      1,098          0
    conformal-conic.ppm                 104      1,096          0
    azimuthal-equal-area.ppm            102      1,098          0
    orthographic.ppm                    102      1,098          0
    albers.ppm                          104      1,096          0
    mercator.ppm                        104      1,096          0
    mollweide.ppm                       104      1,096          0
    equirectangular.ppm                 104      1,096          0
    cylindrical-equal-area.ppm          104      1,096          0

Fairest: Transverse Mercator, at 35.02°S 71.50°W.
All the maps are side by side in ranking.svg.
