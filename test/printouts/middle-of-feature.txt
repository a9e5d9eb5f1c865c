# Only the chosen feature has a say in the middle meridian.
test/inputs/pacific.geojson --only NAME=Australia --favor shape --width 40
The region is about 7,470,000 km², where shape matters more.

 #  Projection                        Score       Area      Shape  Center
 1  Lambert conformal conic          0.332%      1.05%         0%  24.71°S 133.50°E, parallels 30.40°S 19.03°S
 2  Stereographic                    0.375%      1.19%         0%  26.36°S 133.62°E
 3  Azimuthal equidistant            0.685%     0.398%     0.710%  25.59°S 133.74°E
 4  Transverse Mercator              0.732%      2.33%         0%  24.75°S 133.37°E
 5  Albers equal-area conic          0.997%         0%      1.05%  24.96°S 133.50°E, parallels 30.65°S 19.27°S
 6  Lambert azimuthal equal-area      1.01%         0%      1.07%  25.56°S 133.75°E
 7  Bonne                             1.35%         0%      1.42%  26.23°S 135.06°E
 8  Orthographic                      2.09%      1.21%      2.16%  25.60°S 133.74°E
 9  Mercator                          2.97%      9.69%         0%  24.75°S 133.50°E
10  Equirectangular                   4.73%      4.73%      4.73%  25.48°S 133.50°E
11  Cylindrical equal-area            9.17%         0%      9.69%  25.48°S 133.50°E
12  Mollweide                         14.7%         0%      15.5%  24.75°S 134.26°E

    Picture                          Inside    Outside  Off globe
    conformal-conic.ppm                 549        651          0
    stereographic.ppm                   551        649          0
    azimuthal-equidistant.ppm           554        646          0
    transverse-mercator.ppm             550        650          0
    albers.ppm                          560        640          0
    azimuthal-equal-area.ppm            554        646          0
    bonne.ppm                           556        644          0
    orthographic.ppm                    555        645          0
    mercator.ppm                        568        632          0
    equirectangular.ppm                 574        626          0
    cylindrical-equal-area.ppm          576        624          0
    mollweide.ppm                       504        696          0

Fairest: Lambert conformal conic, at 24.71°S 133.50°E, parallels 30.40°S 19.03°S.
All the maps are side by side in ranking.svg.
