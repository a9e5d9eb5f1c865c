# The middle meridian is itself past the date line.
test/inputs/past-date-line.txt --favor area --width 40
The region is about 937,000 km², where area matters more.

 #  Projection                        Score       Area      Shape  Center
 1  Albers equal-area conic         0.0341%         0%     0.108%  17.70°S 179.00°W, parallels 19.61°S 15.80°S
 2  Lambert azimuthal equal-area    0.0487%         0%     0.154%  17.18°S 179.17°W
 3  Bonne                           0.0570%         0%     0.180%  16.73°S 178.92°W
 4  Azimuthal equidistant           0.0678%    0.0625%     0.104%  16.73°S 179.14°W
 5  Lambert conformal conic          0.102%     0.108%         0%  17.69°S 179.00°W, parallels 19.59°S 15.78°S
 6  Stereographic                    0.178%     0.187%         0%  16.56°S 179.13°W
 7  Orthographic                     0.204%     0.188%     0.312%  16.73°S 179.14°W
 8  Transverse Mercator              0.364%     0.383%         0%  17.42°S 179.19°W
 9  Cylindrical equal-area           0.673%         0%      2.14%  17.53°S 179.00°W
10  Equirectangular                   1.07%      1.07%      1.07%  17.53°S 179.00°W
11  Mercator                          2.03%      2.14%         0%  17.42°S 179.00°W
12  Mollweide                         5.66%         0%      19.0%  17.42°S 179.05°W

    Picture                          Inside    Outside  Off globe
    albers.ppm                          391        809          0
    azimuthal-equal-area.ppm            392        808          0
    bonne.ppm                           391        809          0
    azimuthal-equidistant.ppm           391        809          0
    conformal-conic.ppm                 391        809          0
    stereographic.ppm                   389        811          0
    orthographic.ppm                    393        807          0
    transverse-mercator.ppm             390        810          0
    cylindrical-equal-area.ppm          400        800          0
    equirectangular.ppm                 400        800          0
    mercator.ppm                        399        801          0
    mollweide.ppm                       469        731          0

Fairest: Albers equal-area conic, at 17.70°S 179.00°W, parallels 19.61°S 15.80°S.
All the maps are side by side in ranking.svg.
