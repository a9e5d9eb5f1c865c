# The Arctic goes right round the globe, so its azimuthal maps are at the pole and on 0°.
test/inputs/arctic.txt --favor shape --width 40
The region is about 21,200,000 km², where shape matters more.

 #  Projection                        Score       Area      Shape  Center
 1  Stereographic                    0.776%      2.47%         0%  90.00°N 0.00°E
 2  Transverse Mercator               1.36%      4.36%         0%  74.38°N 0.00°E
 3  Azimuthal equidistant             1.57%     0.817%      1.63%  90.00°N 0.00°E
 4  Lambert azimuthal equal-area      2.33%         0%      2.46%  90.00°N 0.00°E
 5  Orthographic                      4.87%      2.53%      5.07%  90.00°N 0.00°E
 6  Lambert conformal conic          0.386%      1.23%         0%  77.80°N 0.00°E, parallels 72.26°N 83.35°N (cuts the region)
 7  Albers equal-area conic           1.59%         0%      1.68%  84.13°N 0.00°E, parallels 78.59°N 89.68°N (cuts the region)
 8  Bonne                             5.19%         0%      5.48%  79.78°N 0.00°E (cuts the region)
 9  Equirectangular                   64.0%      64.0%      64.0%  75.85°N 0.00°E (cuts the region)
10  Cylindrical equal-area             156%         0%       169%  75.85°N 0.00°E (cuts the region)
11  Mollweide                          388%         0%       432%  74.38°N 0.00°E (cuts the region)
 -  Mercator                              -          -          -  can't show the whole region

    Picture                          Inside    Outside  Off globe
    stereographic.ppm                   540        660          0
    transverse-mercator.ppm             556        644          0
    azimuthal-equidistant.ppm           540        660          0
    azimuthal-equal-area.ppm            540        660          0
    orthographic.ppm                    540        660          0
    conformal-conic.ppm                 530        656         14
    albers.ppm                          540        660          0
    bonne.ppm                           534        652         14
    equirectangular.ppm                 360        360        480
    cylindrical-equal-area.ppm          288        396        516
    mollweide.ppm                        50        556        594
    mercator.ppm                        208        572        420

Fairest: Stereographic, at 90.00°N 0.00°E.
Lambert conformal conic stretches less, but cuts the region open.
All the maps are side by side in ranking.svg.
