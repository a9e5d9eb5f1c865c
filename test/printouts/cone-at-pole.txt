# A conformal conic with a parallel at the pole is the polar stereographic.
test/inputs/arctic-sector.txt --favor shape --round 10 --width 40
The region is about 10,200,000 km², where shape matters more.

 #  Projection                        Score       Area      Shape  Center
 1  Stereographic                    0.674%      2.15%         0%  90.00°N 80.00°W
 2  Lambert conformal conic          0.674%      2.15%         0%  80.00°N 80.00°W, parallels 70.00°N 90.00°N
 3  Azimuthal equidistant             1.11%     0.714%      1.15%  80.00°N 80.00°W
 4  Transverse Mercator               1.14%      3.66%         0%  80.00°N 130.00°W
 5  Albers equal-area conic           1.53%         0%      1.62%  80.00°N 80.00°W, parallels 70.00°N 90.00°N
 6  Lambert azimuthal equal-area      1.64%         0%      1.73%  80.00°N 80.00°W
 7  Bonne                             2.35%         0%      2.48%  80.00°N 80.00°W
 8  Orthographic                      3.43%      2.20%      3.54%  80.00°N 80.00°W
 9  Mercator                          32.4%       143%         0%  80.00°N 80.00°W
10  Equirectangular                   69.3%      55.9%      70.7%  80.00°N 80.00°W
11  Cylindrical equal-area             176%         0%       191%  80.00°N 80.00°W
12  Mollweide                          227%         0%       249%  80.00°N 80.00°W

    Picture                          Inside    Outside  Off globe
    stereographic.ppm                   534        666          0
    conformal-conic.ppm                 534        666          0
    azimuthal-equidistant.ppm           528        672          0
    transverse-mercator.ppm             351        849          0
    albers.ppm                          518        678          4
    azimuthal-equal-area.ppm            530        670          0
    bonne.ppm                           526        674          0
    orthographic.ppm                    536        664          0
    mercator.ppm                        864        336          0
    equirectangular.ppm                 720        360        120
    cylindrical-equal-area.ppm          864        216        120
    mollweide.ppm                       100        568        532

Fairest: Stereographic, at 90.00°N 80.00°W.
All the maps are side by side in ranking.svg.
