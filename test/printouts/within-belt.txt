# --within cuts a box from a belt that goes round the globe.
test/inputs/belt.txt --within 0,20,100,50 --favor area --width 40
The region is about 18,800,000 km², where area matters more.

 #  Projection                        Score       Area      Shape  Center
 1  Albers equal-area conic          0.288%         0%     0.915%  40.30°N 50.00°E, parallels 34.56°N 46.04°N
 2  Lambert conformal conic          0.867%     0.915%         0%  39.97°N 50.00°E, parallels 34.23°N 45.71°N
 3  Bonne                             1.24%         0%      3.96%  39.99°N 50.00°E
 4  Lambert azimuthal equal-area      1.61%         0%      5.17%  44.97°N 50.00°E
 5  Azimuthal equidistant             2.24%      2.04%      3.57%  50.80°N 50.00°E
 6  Cylindrical equal-area            5.50%         0%      18.5%  40.10°N 50.00°E
 7  Stereographic                     5.86%      6.19%         0%  56.03°N 50.00°E
 8  Mollweide                         6.91%         0%      23.5%  39.51°N 50.00°E
 9  Orthographic                      7.29%      6.68%      11.6%  50.32°N 50.00°E
10  Equirectangular                   8.84%      8.84%      8.84%  40.10°N 50.00°E
11  Transverse Mercator               13.7%      14.5%         0%  39.51°N 50.00°E
12  Mercator                          17.4%      18.5%         0%  39.51°N 50.00°E

    Picture                          Inside    Outside  Off globe
    albers.ppm                          272        920          8
    conformal-conic.ppm                 272        928          0
    bonne.ppm                           276        924          0
    azimuthal-equal-area.ppm            278        922          0
    azimuthal-equidistant.ppm           272        928          0
    cylindrical-equal-area.ppm          360        760         80
    stereographic.ppm                   266        934          0
    mollweide.ppm                       258        942          0
    orthographic.ppm                    296        904          0
    equirectangular.ppm                 360        840          0
    transverse-mercator.ppm             268        932          0
    mercator.ppm                        360        840          0

Fairest: Albers equal-area conic, at 40.30°N 50.00°E, parallels 34.56°N 46.04°N.
All the maps are side by side in ranking.svg.
