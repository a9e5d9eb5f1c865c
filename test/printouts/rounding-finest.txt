# The finest step is half a degree.
test/inputs/turkey.txt --favor area --round 0.5 --width 40
The region is about 890,000 km², where area matters more.

 #  Projection                        Score       Area      Shape  Center
 1  Albers equal-area conic         0.0218%         0%    0.0691%  39.00°N 35.50°E, parallels 37.50°N 40.50°N
 2  Bonne                           0.0511%         0%     0.162%  39.00°N 35.00°E
 3  Lambert azimuthal equal-area    0.0517%         0%     0.163%  39.50°N 35.50°E
 4  Lambert conformal conic         0.0651%    0.0686%         0%  39.00°N 35.50°E, parallels 37.50°N 40.50°N
 5  Azimuthal equidistant           0.0728%    0.0676%     0.109%  39.50°N 35.50°E
 6  Stereographic                    0.193%     0.203%         0%  39.50°N 35.50°E
 7  Orthographic                     0.219%     0.203%     0.328%  39.50°N 35.50°E
 8  Transverse Mercator              0.394%     0.416%         0%  39.00°N 35.50°E
 9  Mollweide                         1.31%         0%      4.20%  39.00°N 35.50°E
10  Cylindrical equal-area            1.39%         0%      4.48%  39.00°N 35.50°E
11  Equirectangular                   2.21%      2.21%      2.21%  39.00°N 35.50°E
12  Mercator                          4.23%      4.46%         0%  39.00°N 35.50°E

    Picture                          Inside    Outside  Off globe
    albers.ppm                          420        780          0
    bonne.ppm                           421        779          0
    azimuthal-equal-area.ppm            420        780          0
    conformal-conic.ppm                 420        780          0
    azimuthal-equidistant.ppm           420        780          0
    stereographic.ppm                   419        781          0
    orthographic.ppm                    421        779          0
    transverse-mercator.ppm             419        781          0
    mollweide.ppm                       427        773          0
    cylindrical-equal-area.ppm          431        769          0
    equirectangular.ppm                 429        771          0
    mercator.ppm                        432        768          0

Fairest: Albers equal-area conic, at 39.00°N 35.50°E, parallels 37.50°N 40.50°N.
All the maps are side by side in ranking.svg.
