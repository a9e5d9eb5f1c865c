# The United States, whose Albers scores 0.311% unrounded.
test/inputs/usa.txt --favor area --round 1 --width 40
The region is about 8,740,000 km², where area matters more.

 #  Projection                        Score       Area      Shape  Center
 1  Albers equal-area conic          0.315%         0%      1.00%  39.00°N 96.00°W, parallels 33.00°N 45.00°N
 2  Lambert azimuthal equal-area     0.429%         0%      1.36%  40.00°N 98.00°W
 3  Bonne                            0.517%         0%      1.64%  40.00°N 97.00°W
 4  Azimuthal equidistant            0.581%     0.532%     0.914%  41.00°N 97.00°W
 5  Lambert conformal conic          0.948%     0.999%         0%  38.00°N 96.00°W, parallels 32.00°N 44.00°N
 6  Stereographic                     1.52%      1.61%         0%  41.00°N 97.00°W
 7  Orthographic                      1.78%      1.63%      2.80%  41.00°N 97.00°W
 8  Transverse Mercator               3.05%      3.21%         0%  38.00°N 97.00°W
 9  Mollweide                         3.67%         0%      12.1%  38.00°N 99.00°W
10  Cylindrical equal-area            5.14%         0%      17.2%  39.00°N 96.00°W
11  Equirectangular                   8.25%      8.25%      8.25%  39.00°N 96.00°W
12  Mercator                          16.2%      17.2%         0%  38.00°N 96.00°W

    Picture                          Inside    Outside  Off globe
    albers.ppm                          546        654          0
    azimuthal-equal-area.ppm            556        644          0
    bonne.ppm                           545        655          0
    azimuthal-equidistant.ppm           552        648          0
    conformal-conic.ppm                 544        656          0
    stereographic.ppm                   546        654          0
    orthographic.ppm                    560        640          0
    transverse-mercator.ppm             550        650          0
    mollweide.ppm                       505        695          0
    cylindrical-equal-area.ppm          465        735          0
    equirectangular.ppm                 472        728          0
    mercator.ppm                        478        722          0

Fairest: Albers equal-area conic, at 39.00°N 96.00°W, parallels 33.00°N 45.00°N.
All the maps are side by side in ranking.svg.
