# The coarsest step is ten degrees.
test/inputs/south-america.txt --favor area --round 10 --width 40
The region is about 17,700,000 km², where area matters more.

 #  Projection                        Score       Area      Shape  Center
 1  Lambert azimuthal equal-area     0.966%         0%      3.09%  20.00°S 60.00°W
 2  Bonne                             1.18%         0%      3.78%  10.00°S 60.00°W
 3  Azimuthal equidistant             1.35%      1.25%      2.04%  20.00°S 60.00°W
 4  Albers equal-area conic           2.67%         0%      8.69%  20.00°S 60.00°W, parallels 30.00°S 10.00°S
 5  Transverse Mercator               3.22%      3.40%         0%  20.00°S 60.00°W
 6  Stereographic                     3.60%      3.80%         0%  20.00°S 60.00°W
 7  Orthographic                      4.24%      3.93%      6.44%  20.00°S 60.00°W
 8  Mollweide                         5.68%         0%      19.1%  20.00°S 60.00°W
 9  Cylindrical equal-area            6.57%         0%      22.3%  20.00°S 60.00°W
10  Lambert conformal conic           7.08%      7.48%         0%  20.00°S 60.00°W, parallels 30.00°S 10.00°S
11  Equirectangular                   10.5%      10.5%      10.6%  20.00°S 60.00°W
12  Mercator                          20.9%      22.1%         0%  20.00°S 60.00°W

    Picture                          Inside    Outside  Off globe
    azimuthal-equal-area.ppm            231        969          0
    bonne.ppm                           223        977          0
    azimuthal-equidistant.ppm           224        976          0
    albers.ppm                          244        956          0
    transverse-mercator.ppm             227        973          0
    stereographic.ppm                   220        980          0
    orthographic.ppm                    235        958          7
    mollweide.ppm                       199      1,001          0
    cylindrical-equal-area.ppm          255        945          0
    conformal-conic.ppm                 212        988          0
    equirectangular.ppm                 222        978          0
    mercator.ppm                        197      1,003          0

Fairest: Lambert azimuthal equal-area, at 20.00°S 60.00°W.
All the maps are side by side in ranking.svg.
