# An islet that has collapsed to a line has no say. A name may have a number in it, or be one.
test/inputs/islet-as-line.txt --favor shape --width 40
The region is about 1,120,000 km², where shape matters more.

 #  Projection                        Score       Area      Shape  Center
 1  Transverse Mercator             0.0188%    0.0596%         0%  34.74°S 70.59°W
 2  Bonne                            0.390%         0%     0.411%  43.23°S 69.92°W
 3  Stereographic                    0.397%      1.26%         0%  34.14°S 38.30°W
 4  Azimuthal equidistant            0.706%     0.480%     0.727%  35.64°S 70.67°W
 5  Lambert conformal conic          0.922%      2.95%         0%  36.49°S 71.00°W, parallels 46.70°S 26.28°S
 6  Lambert azimuthal equal-area      1.04%         0%      1.09%  35.60°S 70.71°W
 7  Orthographic                      2.16%      1.46%      2.22%  35.65°S 70.66°W
 8  Albers equal-area conic           2.80%         0%      2.95%  37.42°S 71.00°W, parallels 47.63°S 27.21°S
 9  Mercator                          8.95%      31.1%         0%  34.74°S 71.00°W
10  Mollweide                         11.1%         0%      11.7%  34.74°S 71.90°W
11  Equirectangular                   14.5%      14.5%      14.5%  36.71°S 71.00°W
12  Cylindrical equal-area            29.3%         0%      31.1%  36.71°S 71.00°W

    Picture                          Inside    Outside  Off globe
    transverse-mercator.ppm              44      1,156          0
    bonne.ppm                            45      1,155          0
    stereographic.ppm                    53      1,147          0
    azimuthal-equidistant.ppm            45      1,155          0
    conformal-conic.ppm                  46      1,154          0
    azimuthal-equal-area.ppm             45      1,155          0
    orthographic.ppm                     45      1,155          0
    albers.ppm                           46      1,154          0
    mercator.ppm                         47      1,153          0
    mollweide.ppm                        44      1,156          0
    equirectangular.ppm                  46      1,154          0
    cylindrical-equal-area.ppm           47      1,153          0

Fairest: Transverse Mercator, at 34.74°S 70.59°W.
All the maps are side by side in ranking.svg.
