# One ring may hold the whole globe, which no map keeps whole.
test/inputs/whole-globe.geojson --favor area --width 40
The region is about 510,000,000 km², where area matters more.

 #  Projection                        Score       Area      Shape  Center
 1  Mollweide                         27.6%         0%       116%  0.00°N 0.00°E (cuts the region)
 2  Cylindrical equal-area            30.5%         0%       132%  42.63°S 0.00°E (cuts the region)
 3  Albers equal-area conic           30.8%         0%       134%  0.00°N 0.00°E, parallels 39.16°S 39.16°N (cuts the region)
 4  Bonne                             34.7%         0%       157%  0.00°N 0.00°E (cuts the region)
 5  Equirectangular                   52.4%      52.4%      52.4%  42.63°S 0.00°E (cuts the region)
 6  Lambert azimuthal equal-area      56.3%         0%       310%  0.00°N 0.00°E (cuts the region)
 7  Azimuthal equidistant             87.1%      81.1%       137%  0.00°N 0.00°E (cuts the region)
 -  Stereographic                         -          -          -  can't show the whole region
 -  Orthographic                          -          -          -  can't show the whole region
 -  Lambert conformal conic               -          -          -  can't show the whole region
 -  Transverse Mercator                   -          -          -  can't show the whole region
 -  Mercator                              -          -          -  can't show the whole region

    Picture                          Inside    Outside  Off globe
    mollweide.ppm                       496          0        704
    cylindrical-equal-area.ppm          720          0        480
    albers.ppm                          648          0        552
    bonne.ppm                           396          0        804
    equirectangular.ppm                 864          0        336
    azimuthal-equal-area.ppm            542          0        658
    azimuthal-equidistant.ppm           552          0        648
    stereographic.ppm                 1,200          0          0
    orthographic.ppm                    640          0        560
    conformal-conic.ppm               1,080          0        120
    transverse-mercator.ppm           1,120          0         80
    mercator.ppm                      1,140          0         60

Fairest: Mollweide, at 0.00°N 0.00°E.
No map that was tried keeps the region whole.
All the maps are side by side in ranking.svg.
