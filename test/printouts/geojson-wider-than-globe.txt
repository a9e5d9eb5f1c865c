# A ring that's more than 360° wide holds its overlap with itself once. A line is passed over.
test/inputs/overlapping-band.geojson --favor shape --width 40
The region is about 67,900,000 km², where shape matters more.

 #  Projection                        Score       Area      Shape  Center
 1  Stereographic                     3.02%      9.88%         0%  90.00°N 0.00°E
 2  Transverse Mercator               11.6%      41.6%         0%  90.00°N 2.07°E
 3  Azimuthal equidistant             14.1%      3.15%      14.8%  90.00°N 0.00°E
 4  Lambert azimuthal equal-area      22.0%         0%      23.3%  90.00°N 0.00°E
 5  Orthographic                      58.0%      13.0%      61.7%  90.00°N 0.00°E
 6  Lambert conformal conic          0.288%     0.915%         0%  39.98°N 0.00°E, parallels 34.24°N 45.72°N (cuts the region)
 7  Albers equal-area conic          0.868%         0%     0.915%  40.31°N 0.00°E, parallels 34.57°N 46.05°N (cuts the region)
 8  Mercator                          5.50%      18.5%         0%  39.51°N 0.00°E (cuts the region)
 9  Equirectangular                   8.84%      8.84%      8.84%  40.11°N 0.00°E (cuts the region)
10  Bonne                             14.1%         0%      15.0%  40.00°N 0.00°E (cuts the region)
11  Cylindrical equal-area            17.4%         0%      18.5%  40.11°N 0.00°E (cuts the region)
12  Mollweide                         94.8%         0%       102%  39.51°N 0.00°E (cuts the region)

    Picture                          Inside    Outside  Off globe
    stereographic.ppm                   324        876          0
    transverse-mercator.ppm             428        772          0
    azimuthal-equidistant.ppm           292        908          0
    azimuthal-equal-area.ppm            284        916          0
    orthographic.ppm                    240        492        468
    conformal-conic.ppm                 270        722        208
    albers.ppm                          270        622        308
    mercator.ppm                         72      1,008        120
    equirectangular.ppm                  72        684        444
    bonne.ppm                           268        614        318
    cylindrical-equal-area.ppm           72        612        516
    mollweide.ppm                        66        517        617

Fairest: Stereographic, at 90.00°N 0.00°E.
Lambert conformal conic stretches less, but cuts the region open.
All the maps are side by side in ranking.svg.
