# France, without Guiana and Réunion. Fiji's long edges don't matter, since it isn't chosen.
test/inputs/countries.geojson --only NAME=France --within -10,35,30,60 --favor area --width 40
The region is about 607,000 km², where area matters more.

 #  Projection                        Score       Area      Shape  Center
 1  Lambert azimuthal equal-area    0.0244%         0%    0.0771%  46.93°N 2.50°E
 2  Azimuthal equidistant           0.0312%    0.0281%    0.0514%  46.94°N 2.50°E
 3  Bonne                           0.0394%         0%     0.125%  47.00°N 2.50°E
 4  Albers equal-area conic         0.0460%         0%     0.145%  47.06°N 2.50°E, parallels 44.76°N 49.37°N
 5  Stereographic                   0.0800%    0.0843%         0%  46.94°N 2.50°E
 6  Transverse Mercator             0.0821%    0.0865%         0%  46.90°N 2.50°E
 7  Orthographic                    0.0937%    0.0844%     0.154%  46.94°N 2.50°E
 8  Lambert conformal conic          0.138%     0.145%         0%  46.99°N 2.50°E, parallels 44.69°N 49.30°N
 9  Cylindrical equal-area            2.77%         0%      9.03%  46.99°N 2.50°E
10  Mollweide                         2.80%         0%      9.12%  46.90°N 2.50°E
11  Equirectangular                   4.42%      4.42%      4.42%  46.99°N 2.50°E
12  Mercator                          8.55%      9.03%         0%  46.90°N 2.50°E

    Picture                          Inside    Outside  Off globe
    azimuthal-equal-area.ppm            520        680          0
    azimuthal-equidistant.ppm           520        680          0
    bonne.ppm                           520        680          0
    albers.ppm                          520        680          0
    stereographic.ppm                   518        682          0
    transverse-mercator.ppm             518        682          0
    orthographic.ppm                    520        680          0
    conformal-conic.ppm                 520        680          0
    cylindrical-equal-area.ppm          520        680          0
    mollweide.ppm                       568        632          0
    equirectangular.ppm                 520        680          0
    mercator.ppm                        520        680          0

Fairest: Lambert azimuthal equal-area, at 46.93°N 2.50°E.
All the maps are side by side in ranking.svg.
