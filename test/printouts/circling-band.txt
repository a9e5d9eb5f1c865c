# A band round the globe is accepted if it has corners along both sides.
test/inputs/band.txt --favor area --width 40
The region is about 67,900,000 km², where area matters more.

 #  Projection                        Score       Area      Shape  Center
 1  Azimuthal equidistant             5.41%      3.15%      14.8%  90.00°N 0.00°E
 2  Lambert azimuthal equal-area      6.84%         0%      23.3%  90.00°N 0.00°E
 3  Stereographic                     9.35%      9.88%         0%  90.00°N 0.00°E
 4  Orthographic                      21.1%      13.0%      61.7%  90.00°N 0.00°E
 5  Transverse Mercator               39.1%      41.6%         0%  90.00°N 2.07°E
 6  Albers equal-area conic          0.288%         0%     0.915%  40.31°N 0.00°E, parallels 34.57°N 46.05°N (cuts the region)
 7  Lambert conformal conic          0.867%     0.915%         0%  39.98°N 0.00°E, parallels 34.24°N 45.72°N (cuts the region)
 8  Bonne                             4.51%         0%      15.0%  40.00°N 0.00°E (cuts the region)
 9  Cylindrical equal-area            5.50%         0%      18.5%  40.11°N 0.00°E (cuts the region)
10  Equirectangular                   8.84%      8.84%      8.84%  40.11°N 0.00°E (cuts the region)
11  Mercator                          17.4%      18.5%         0%  39.51°N 0.00°E (cuts the region)
12  Mollweide                         24.9%         0%       102%  39.51°N 0.00°E (cuts the region)

    Picture                          Inside    Outside  Off globe
    azimuthal-equidistant.ppm           292        908          0
    azimuthal-equal-area.ppm            284        916          0
    stereographic.ppm                   324        876          0
    orthographic.ppm                    240        492        468
    transverse-mercator.ppm             428        772          0
    albers.ppm                          270        622        308
    conformal-conic.ppm                 270        722        208
    bonne.ppm                           268        614        318
    cylindrical-equal-area.ppm           72        612        516
    equirectangular.ppm                  72        684        444
    mercator.ppm                         72      1,008        120
    mollweide.ppm                        66        517        617

Fairest: Azimuthal equidistant, at 90.00°N 0.00°E.
Albers equal-area conic stretches less, but cuts the region open.
All the maps are side by side in ranking.svg.
