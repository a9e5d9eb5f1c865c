# The United States, with Alaska reaching past the date line, run from 173°E to 68°W.
test/inputs/usa-with-alaska.txt --favor shape --width 40
The region is about 10,400,000 km², where shape matters more.

 #  Projection                        Score       Area      Shape  Center
 1  Lambert conformal conic           1.24%      3.98%         0%  49.07°N 127.50°W, parallels 38.53°N 59.61°N
 2  Stereographic                     1.26%      4.04%         0%  57.61°N 102.95°W
 3  Transverse Mercator               1.99%      6.43%         0%  42.37°N 102.10°W
 4  Azimuthal equidistant             2.48%      1.56%      2.56%  50.18°N 106.87°W
 5  Lambert azimuthal equal-area      3.67%         0%      3.87%  49.94°N 106.81°W
 6  Albers equal-area conic           4.00%         0%      4.22%  50.59°N 127.50°W, parallels 40.05°N 61.13°N
 7  Bonne                             4.44%         0%      4.69%  59.86°N 97.34°W
 8  Orthographic                      7.91%      4.93%      8.18%  50.38°N 107.13°W
 9  Mercator                          15.1%      55.9%         0%  42.37°N 127.50°W
10  Equirectangular                   24.9%      24.9%      24.9%  44.65°N 127.50°W
11  Mollweide                         31.2%         0%      33.1%  42.37°N 119.00°W
12  Cylindrical equal-area            52.4%         0%      55.9%  44.65°N 127.50°W

    Picture                          Inside    Outside  Off globe
    conformal-conic.ppm                 189      1,011          0
    stereographic.ppm                   195      1,005          0
    transverse-mercator.ppm             170      1,030          0
    azimuthal-equidistant.ppm           228        972          0
    azimuthal-equal-area.ppm            236        964          0
    albers.ppm                          188      1,006          6
    bonne.ppm                           173      1,027          0
    orthographic.ppm                    235        965          0
    mercator.ppm                        167      1,033          0
    equirectangular.ppm                 143      1,057          0
    mollweide.ppm                       157        978         65
    cylindrical-equal-area.ppm          143        897        160

Fairest: Lambert conformal conic, at 49.07°N 127.50°W, parallels 38.53°N 59.61°N.
All the maps are side by side in ranking.svg.
