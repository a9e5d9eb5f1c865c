# A coast may be closed by an edge from 180 to -180 along the pole.
test/inputs/polar-coast.txt --favor area --width 40
The region is about 18,600,000 km², where area matters more.

 #  Projection                        Score       Area      Shape  Center
 1  Lambert azimuthal equal-area     0.679%         0%      2.16%  88.42°S 30.99°W
 2  Azimuthal equidistant            0.818%     0.719%      1.43%  88.42°S 30.99°W
 3  Stereographic                     2.06%      2.17%         0%  88.42°S 30.99°W
 4  Orthographic                      2.52%      2.22%      4.43%  88.42°S 30.99°W
 5  Transverse Mercator               3.55%      3.75%         0%  75.29°S 66.88°W
 6  Albers equal-area conic          0.470%         0%      1.49%  84.45°S 0.00°E, parallels 89.73°S 79.17°S (cuts the region)
 7  Lambert conformal conic           1.07%      1.13%         0%  78.44°S 0.00°E, parallels 83.72°S 73.16°S (cuts the region)
 8  Bonne                             1.33%         0%      4.25%  81.00°S 27.07°W (cuts the region)
 9  Cylindrical equal-area            37.0%         0%       171%  76.70°S 0.00°E (cuts the region)
10  Equirectangular                   64.5%      64.5%      64.5%  76.70°S 0.00°E (cuts the region)
11  Mollweide                         69.9%         0%       434%  75.29°S 22.81°W (cuts the region)
 -  Mercator                              -          -          -  can't show the whole region

    Picture                          Inside    Outside  Off globe
    azimuthal-equal-area.ppm            544        656          0
    azimuthal-equidistant.ppm           544        656          0
    stereographic.ppm                   544        656          0
    orthographic.ppm                    544        656          0
    transverse-mercator.ppm             536        664          0
    albers.ppm                          557        630         13
    conformal-conic.ppm                 557        629         14
    bonne.ppm                           544        647          9
    cylindrical-equal-area.ppm          291        429        480
    equirectangular.ppm                 333        387        480
    mollweide.ppm                        58        558        584
    mercator.ppm                        208        572        420

Fairest: Lambert azimuthal equal-area, at 88.42°S 30.99°W.
Albers equal-area conic stretches less, but cuts the region open.
All the maps are side by side in ranking.svg.
