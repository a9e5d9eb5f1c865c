# Lesotho fills a hole that comes after it.
test/inputs/africa.json --only CONTINENT=Africa --except CODE=450 --favor shape --width 40
The region is about 1,510,000 km², where shape matters more.

 #  Projection                        Score       Area      Shape  Center
 1  Stereographic                   0.0647%     0.205%         0%  28.94°S 25.00°E
 2  Lambert conformal conic         0.0718%     0.227%         0%  29.00°S 25.00°E, parallels 31.88°S 26.11°S
 3  Transverse Mercator              0.108%     0.342%         0%  28.92°S 25.00°E
 4  Azimuthal equidistant            0.121%    0.0682%     0.126%  28.96°S 25.00°E
 5  Lambert azimuthal equal-area     0.179%         0%     0.189%  28.97°S 25.00°E
 6  Albers equal-area conic          0.216%         0%     0.227%  29.05°S 25.00°E, parallels 31.93°S 26.16°S
 7  Bonne                            0.295%         0%     0.311%  29.00°S 25.00°E
 8  Orthographic                     0.365%     0.205%     0.379%  28.96°S 25.00°E
 9  Mercator                          1.78%      5.75%         0%  28.92°S 25.00°E
10  Equirectangular                   2.84%      2.84%      2.84%  29.09°S 25.00°E
11  Cylindrical equal-area            5.45%         0%      5.75%  29.09°S 25.00°E
12  Mollweide                         11.1%         0%      11.8%  28.92°S 25.00°E

    Picture                          Inside    Outside  Off globe
    stereographic.ppm                   818        382          0
    conformal-conic.ppm                 820        380          0
    transverse-mercator.ppm             818        382          0
    azimuthal-equidistant.ppm           818        382          0
    azimuthal-equal-area.ppm            818        382          0
    albers.ppm                          820        380          0
    bonne.ppm                           820        380          0
    orthographic.ppm                    818        382          0
    mercator.ppm                        832        368          0
    equirectangular.ppm                 832        368          0
    cylindrical-equal-area.ppm          832        368          0
    mollweide.ppm                       752        448          0

Fairest: Stereographic, at 28.94°S 25.00°E.
All the maps are side by side in ranking.svg.
