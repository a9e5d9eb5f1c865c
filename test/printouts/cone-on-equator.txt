# A conformal conic that's centered on the equator is Mercator's map.
test/inputs/gore.txt --favor shape --round 10 --width 40
The region is about 112,000,000 km², where shape matters more.

 #  Projection                        Score       Area      Shape  Center
 1  Transverse Mercator               3.94%      13.0%         0%  0.00°N 20.00°W
 2  Stereographic                     8.50%      29.4%         0%  0.00°N 20.00°W
 3  Azimuthal equidistant             13.7%      8.84%      14.2%  0.00°N 20.00°W
 4  Lambert azimuthal equal-area      21.0%         0%      22.3%  0.00°N 20.00°W
 5  Bonne                             24.3%         0%      25.8%  0.00°N 20.00°W
 6  Mollweide                         36.1%         0%      38.4%  0.00°N 20.00°W
 7  Equirectangular                   47.0%      46.9%      47.0%  40.00°S 20.00°W
 8  Albers equal-area conic            108%         0%       116%  0.00°N 20.00°W, parallels 40.00°S 40.00°N
 9  Cylindrical equal-area             108%         0%       116%  40.00°S 20.00°W
 -  Orthographic                          -          -          -  can't show the whole region
 -  Lambert conformal conic               -          -          -  can't show the whole region
 -  Mercator                              -          -          -  can't show the whole region

    Picture                          Inside    Outside  Off globe
    transverse-mercator.ppm             242        958          0
    stereographic.ppm                   192      1,008          0
    azimuthal-equidistant.ppm           238        962          0
    azimuthal-equal-area.ppm            260        766        174
    bonne.ppm                           214        634        352
    mollweide.ppm                       256        720        224
    equirectangular.ppm                 260        860         80
    albers.ppm                          260        780        160
    cylindrical-equal-area.ppm          260        780        160
    orthographic.ppm                    404        236        560
    conformal-conic.ppm                 232        848        120
    mercator.ppm                        240        900         60

Fairest: Transverse Mercator, at 0.00°N 20.00°W.
All the maps are side by side in ranking.svg.
