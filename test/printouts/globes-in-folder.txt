# --globe shows the whole globe, and -o makes a folder within a folder.
test/inputs/north-pacific.txt --favor area --globe -o atlas/pacific --width 40
The region is about 23,700,000 km², where area matters more.

 #  Projection                        Score       Area      Shape  Center
 1  Albers equal-area conic          0.892%         0%      2.85%  38.36°N 175.00°W, parallels 28.42°N 48.31°N
 2  Lambert azimuthal equal-area      1.07%         0%      3.42%  37.53°N 175.00°W
 3  Azimuthal equidistant             1.42%      1.30%      2.26%  37.11°N 175.00°W
 4  Bonne                             1.56%         0%      5.03%  37.46°N 175.00°W
 5  Lambert conformal conic           2.70%      2.85%         0%  37.41°N 175.00°W, parallels 27.46°N 47.35°N
 6  Stereographic                     3.74%      3.95%         0%  36.98°N 175.00°W
 7  Orthographic                      4.49%      4.10%      7.15%  37.05°N 175.00°W
 8  Mollweide                         5.53%         0%      18.6%  36.12°N 175.00°W
 9  Transverse Mercator               7.61%      8.03%         0%  36.12°N 175.00°W
10  Cylindrical equal-area            9.00%         0%      31.3%  37.95°N 175.00°W
11  Equirectangular                   14.6%      14.6%      14.6%  37.95°N 175.00°W
12  Mercator                          29.5%      31.3%         0%  36.12°N 175.00°W

    Picture                          Inside    Outside  Off globe
    albers.ppm                           30        634        536
    azimuthal-equal-area.ppm             30        610        560
    azimuthal-equidistant.ppm            10        638        552
    bonne.ppm                            30        618        552
    conformal-conic.ppm                  12        984        204
    stereographic.ppm                     8      1,192          0
    orthographic.ppm                    110        530        560
    mollweide.ppm                        24        548        628
    transverse-mercator.ppm              14      1,106         80
    cylindrical-equal-area.ppm           40        720        440
    equirectangular.ppm                  32        880        288
    mercator.ppm                         40      1,040        120

Fairest: Albers equal-area conic, at 38.36°N 175.00°W, parallels 28.42°N 48.31°N.
All the maps are side by side in ranking.svg.
