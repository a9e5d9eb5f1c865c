# The middle meridian is 179.5°E, which is exactly halfway.
test/inputs/halfway.txt --favor shape --round 1 --width 40
The region is about 1,010,000 km², where shape matters more.

 #  Projection                        Score       Area      Shape  Center
 1  Lambert conformal conic         0.0446%     0.141%         0%  18.00°S 180.00°W, parallels 20.00°S 16.00°S
 2  Stereographic                   0.0574%     0.182%         0%  17.00°S 180.00°W
 3  Azimuthal equidistant           0.0979%    0.0620%     0.101%  18.00°S 180.00°W
 4  Transverse Mercator              0.108%     0.342%         0%  18.00°S 180.00°W
 5  Albers equal-area conic          0.136%         0%     0.144%  18.00°S 180.00°W, parallels 20.00°S 16.00°S
 6  Lambert azimuthal equal-area     0.144%         0%     0.152%  18.00°S 180.00°W
 7  Bonne                            0.197%         0%     0.208%  17.00°S 179.00°W
 8  Orthographic                     0.294%     0.186%     0.304%  18.00°S 180.00°W
 9  Mercator                         0.794%      2.53%         0%  18.00°S 180.00°W
10  Equirectangular                   1.26%      1.26%      1.26%  18.00°S 180.00°W
11  Cylindrical equal-area            2.40%         0%      2.53%  18.00°S 180.00°W
12  Mollweide                         17.7%         0%      18.8%  18.00°S 180.00°W

    Picture                          Inside    Outside  Off globe
    conformal-conic.ppm                 475        725          0
    stereographic.ppm                   474        726          0
    azimuthal-equidistant.ppm           475        725          0
    transverse-mercator.ppm             473        727          0
    albers.ppm                          474        726          0
    azimuthal-equal-area.ppm            475        725          0
    bonne.ppm                           475        725          0
    orthographic.ppm                    477        723          0
    mercator.ppm                        492        708          0
    equirectangular.ppm                 495        705          0
    cylindrical-equal-area.ppm          494        706          0
    mollweide.ppm                       570        630          0

Fairest: Lambert conformal conic, at 18.00°S 180.00°W, parallels 20.00°S 16.00°S.
All the maps are side by side in ranking.svg.
