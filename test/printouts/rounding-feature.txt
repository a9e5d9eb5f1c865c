# One feature of a GeoJSON file is rounded like any other region.
test/inputs/pacific.geojson --only NAME=Australia --favor shape --round 5 --width 40
The region is about 7,470,000 km², where shape matters more.

 #  Projection                        Score       Area      Shape  Center
 1  Lambert conformal conic          0.333%      1.06%         0%  25.00°S 135.00°E, parallels 30.00°S 20.00°S
 2  Stereographic                    0.397%      1.26%         0%  25.00°S 135.00°E
 3  Azimuthal equidistant            0.700%     0.419%     0.725%  25.00°S 135.00°E
 4  Transverse Mercator              0.777%      2.48%         0%  25.00°S 135.00°E
 5  Albers equal-area conic           1.02%         0%      1.08%  25.00°S 135.00°E, parallels 30.00°S 20.00°S
 6  Lambert azimuthal equal-area      1.03%         0%      1.09%  25.00°S 135.00°E
 7  Bonne                             1.39%         0%      1.46%  25.00°S 135.00°E
 8  Orthographic                      2.13%      1.28%      2.21%  25.00°S 135.00°E
 9  Mercator                          2.97%      9.69%         0%  25.00°S 135.00°E
10  Equirectangular                   4.75%      4.73%      4.75%  25.00°S 135.00°E
11  Cylindrical equal-area            9.21%         0%      9.73%  25.00°S 135.00°E
12  Mollweide                         14.7%         0%      15.5%  25.00°S 135.00°E

    Picture                          Inside    Outside  Off globe
    conformal-conic.ppm                 554        646          0
    stereographic.ppm                   554        646          0
    azimuthal-equidistant.ppm           556        644          0
    transverse-mercator.ppm             557        643          0
    albers.ppm                          565        635          0
    azimuthal-equal-area.ppm            556        644          0
    bonne.ppm                           559        641          0
    orthographic.ppm                    558        642          0
    mercator.ppm                        568        632          0
    equirectangular.ppm                 580        620          0
    cylindrical-equal-area.ppm          580        620          0
    mollweide.ppm                       505        695          0

Fairest: Lambert conformal conic, at 25.00°S 135.00°E, parallels 30.00°S 20.00°S.
All the maps are side by side in ranking.svg.
