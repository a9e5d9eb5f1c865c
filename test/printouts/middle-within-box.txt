# Only the land within the box has a say in the middle meridian.
test/inputs/wedge.txt --within 0,0,80,90 --favor area --width 40
The region is about 9,720,000 km², where area matters more.

 #  Projection                        Score       Area      Shape  Center
 1  Lambert azimuthal equal-area     0.430%         0%      1.37%  54.77°N 46.98°E
 2  Albers equal-area conic          0.467%         0%      1.49%  55.95°N 50.00°E, parallels 49.14°N 62.75°N
 3  Azimuthal equidistant            0.575%     0.525%     0.909%  54.47°N 47.11°E
 4  Bonne                            0.611%         0%      1.95%  55.00°N 41.42°E
 5  Lambert conformal conic           1.40%      1.47%         0%  54.90°N 50.00°E, parallels 48.09°N 61.71°N
 6  Stereographic                     1.50%      1.58%         0%  54.38°N 47.14°E
 7  Orthographic                      1.76%      1.61%      2.78%  54.46°N 47.11°E
 8  Transverse Mercator               2.92%      3.08%         0%  53.80°N 47.68°E
 9  Mollweide                         9.60%         0%      33.6%  53.80°N 47.07°E
10  Cylindrical equal-area            11.5%         0%      41.2%  54.68°N 50.00°E
11  Equirectangular                   18.8%      18.8%      18.8%  54.68°N 50.00°E
12  Mercator                          38.7%      41.2%         0%  53.80°N 50.00°E

    Picture                          Inside    Outside  Off globe
    azimuthal-equal-area.ppm            547        653          0
    albers.ppm                          533        667          0
    azimuthal-equidistant.ppm           544        656          0
    bonne.ppm                           565        635          0
    conformal-conic.ppm                 531        669          0
    stereographic.ppm                   540        660          0
    orthographic.ppm                    553        647          0
    transverse-mercator.ppm             534        666          0
    mollweide.ppm                       500        700          0
    cylindrical-equal-area.ppm          648        552          0
    equirectangular.ppm                 606        594          0
    mercator.ppm                        554        646          0

Fairest: Lambert azimuthal equal-area, at 54.77°N 46.98°E.
All the maps are side by side in ranking.svg.
