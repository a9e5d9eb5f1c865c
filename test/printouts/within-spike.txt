# A spike with no width has no say once it leaves the box, though the box erases no land.
test/inputs/spike.txt --favor shape --within -10,30,20,60 --width 40
The region is about 175,000 km², where shape matters more.

 #  Projection                        Score       Area      Shape  Center
 1  Transverse Mercator            0.00146%   0.00461%         0%  44.85°N 1.00°E
 2  Bonne                           0.0341%         0%    0.0359%  45.00°N 1.00°E
 3  Stereographic                   0.0359%     0.113%         0%  44.94°N 1.00°E
 4  Azimuthal equidistant           0.0556%    0.0378%    0.0573%  44.91°N 1.00°E
 5  Lambert conformal conic         0.0718%     0.227%         0%  44.99°N 1.00°E, parallels 42.11°N 47.87°N
 6  Lambert azimuthal equal-area    0.0815%         0%    0.0859%  44.91°N 1.00°E
 7  Orthographic                     0.167%     0.114%     0.172%  44.91°N 1.00°E
 8  Albers equal-area conic          0.216%         0%     0.227%  45.09°N 1.00°E, parallels 42.21°N 47.97°N
 9  Mercator                          3.24%      10.6%         0%  44.85°N 1.00°E
10  Equirectangular                   5.17%      5.17%      5.17%  45.00°N 1.00°E
11  Mollweide                         6.24%         0%      6.59%  44.85°N 1.00°E
12  Cylindrical equal-area            10.0%         0%      10.6%  45.00°N 1.00°E

    Picture                          Inside    Outside  Off globe
    transverse-mercator.ppm             104      1,096          0
    bonne.ppm                           104      1,096          0
    stereographic.ppm                   104      1,096          0
    azimuthal-equidistant.ppm           104      1,096          0
    conformal-conic.ppm                 104      1,096          0
    azimuthal-equal-area.ppm            104      1,096          0
    orthographic.ppm                    104      1,096          0
    albers.ppm                          104      1,096          0
    mercator.ppm                        104      1,096          0
    equirectangular.ppm                 104      1,096          0
    mollweide.ppm                       104      1,096          0
    cylindrical-equal-area.ppm          104      1,096          0

Fairest: Transverse Mercator, at 44.85°N 1.00°E.
All the maps are side by side in ranking.svg.
