# Land that holes leave in the middle of an outline counts, though none of its edge remains.
test/inputs/framed.txt --favor area --width 40
The region is about 3,470,000 km², where area matters more.

 #  Projection                        Score       Area      Shape  Center
 1  Lambert azimuthal equal-area     0.144%         0%     0.456%  19.86°N 17.50°E
 2  Azimuthal equidistant            0.187%     0.169%     0.304%  19.87°N 17.50°E
 3  Bonne                            0.226%         0%     0.715%  20.00°N 17.50°E
 4  Albers equal-area conic          0.288%         0%     0.914%  20.13°N 17.50°E, parallels 14.37°N 25.89°N
 5  Transverse Mercator              0.429%     0.453%         0%  19.79°N 17.50°E
 6  Stereographic                    0.481%     0.507%         0%  19.87°N 17.50°E
 7  Orthographic                     0.564%     0.509%     0.918%  19.87°N 17.50°E
 8  Lambert conformal conic          0.867%     0.914%         0%  19.99°N 17.50°E, parallels 14.23°N 25.74°N
 9  Cylindrical equal-area            2.37%         0%      7.68%  20.68°N 17.50°E
10  Equirectangular                   3.77%      3.77%      3.77%  20.68°N 17.50°E
11  Mollweide                         5.27%         0%      17.6%  19.79°N 17.50°E
12  Mercator                          7.28%      7.68%         0%  19.79°N 17.50°E

    Picture                          Inside    Outside  Off globe
    azimuthal-equal-area.ppm            480        720          0
    azimuthal-equidistant.ppm           480        720          0
    bonne.ppm                           478        722          0
    albers.ppm                          478        722          0
    transverse-mercator.ppm             478        722          0
    stereographic.ppm                   478        722          0
    orthographic.ppm                    480        720          0
    conformal-conic.ppm                 478        722          0
    cylindrical-equal-area.ppm          468        732          0
    equirectangular.ppm                 468        732          0
    mollweide.ppm                       416        784          0
    mercator.ppm                        468        732          0

Fairest: Lambert azimuthal equal-area, at 19.86°N 17.50°E.
All the maps are side by side in ranking.svg.
