# Russia runs from 27.9°E to 169.7°W, so its middle meridian is 109.1°E.
examples/russia.txt --favor area --width 40
The region is about 17,000,000 km², where area matters more.

 #  Projection                        Score       Area      Shape  Center
 1  Albers equal-area conic          0.571%         0%      1.82%  62.81°N 109.10°E, parallels 55.87°N 69.76°N
 2  Lambert azimuthal equal-area      1.21%         0%      3.89%  67.49°N 94.26°E
 3  Bonne                             1.29%         0%      4.15%  61.80°N 92.61°E
 4  Azimuthal equidistant             1.72%      1.59%      2.63%  70.61°N 92.37°E
 5  Lambert conformal conic           1.73%      1.82%         0%  60.87°N 109.10°E, parallels 53.93°N 67.82°N
 6  Stereographic                     4.61%      4.86%         0%  72.07°N 91.54°E
 7  Orthographic                      5.50%      5.10%      8.36%  70.45°N 92.29°E
 8  Transverse Mercator               9.17%      9.68%         0%  60.21°N 87.57°E
 9  Cylindrical equal-area            15.2%         0%      56.5%  61.22°N 109.10°E
10  Mollweide                         20.0%         0%      77.8%  60.21°N 100.33°E
11  Equirectangular                   25.1%      25.1%      25.1%  61.22°N 109.10°E
12  Mercator                          52.9%      56.5%         0%  60.21°N 109.10°E

    Picture                          Inside    Outside  Off globe
    albers.ppm                          343        830         27
    azimuthal-equal-area.ppm            352        848          0
    bonne.ppm                           353        818         29
    azimuthal-equidistant.ppm           349        851          0
    conformal-conic.ppm                 342        857          1
    stereographic.ppm                   340        860          0
    orthographic.ppm                    364        836          0
    transverse-mercator.ppm             342        858          0
    cylindrical-equal-area.ppm          274        726        200
    mollweide.ppm                       202        702        296
    equirectangular.ppm                 288        872         40
    mercator.ppm                        315        885          0

Fairest: Albers equal-area conic, at 62.81°N 109.10°E, parallels 55.87°N 69.76°N.
All the maps are side by side in ranking.svg.
