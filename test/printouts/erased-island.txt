# An island that a hole erases has no say.
test/inputs/france-and-erased-island.txt --favor shape --width 40
The region is about 607,000 km², where shape matters more.

 #  Projection                        Score       Area      Shape  Center
 1  Stereographic                   0.0267%    0.0843%         0%  46.94°N 2.50°E
 2  Transverse Mercator             0.0274%    0.0865%         0%  46.90°N 2.50°E
 3  Lambert conformal conic         0.0460%     0.145%         0%  46.99°N 2.50°E, parallels 44.69°N 49.30°N
 4  Azimuthal equidistant           0.0495%    0.0281%    0.0514%  46.93°N 2.50°E
 5  Lambert azimuthal equal-area    0.0731%         0%    0.0771%  46.93°N 2.50°E
 6  Bonne                            0.118%         0%     0.125%  47.00°N 2.50°E
 7  Albers equal-area conic          0.138%         0%     0.145%  47.06°N 2.50°E, parallels 44.75°N 49.37°N
 8  Orthographic                     0.149%    0.0844%     0.154%  46.93°N 2.50°E
 9  Mercator                          2.77%      9.03%         0%  46.90°N 2.50°E
10  Equirectangular                   4.42%      4.42%      4.42%  46.99°N 2.50°E
11  Cylindrical equal-area            8.55%         0%      9.03%  46.99°N 2.50°E
12  Mollweide                         8.63%         0%      9.12%  46.90°N 2.50°E

    Picture                          Inside    Outside  Off globe
    stereographic.ppm                   518        682          0
    transverse-mercator.ppm             518        682          0
    conformal-conic.ppm                 520        680          0
    azimuthal-equidistant.ppm           520        680          0
    azimuthal-equal-area.ppm            520        680          0
    bonne.ppm                           520        680          0
    albers.ppm                          520        680          0
    orthographic.ppm                    520        680          0
    mercator.ppm                        520        680          0
    equirectangular.ppm                 520        680          0
    cylindrical-equal-area.ppm          520        680          0
    mollweide.ppm                       568        632          0

Fairest: Stereographic, at 46.94°N 2.50°E.
All the maps are side by side in ranking.svg.
