# Tiny scores have seven decimals, and stay in their columns.
test/inputs/monaco.txt --favor shape --width 40
The region is about 2.68 km², where shape matters more.

 #  Projection                        Score       Area      Shape  Center
 1  Stereographic                0.0000004% 0.0000011%         0%  43.74°N 7.42°E
 2  Lambert conformal conic      0.0000004% 0.0000014%         0%  43.74°N 7.42°E, parallels 43.73°N 43.74°N
 3  Transverse Mercator          0.0000004% 0.0000013%         0%  43.74°N 7.42°E
 4  Azimuthal equidistant        0.0000005% 0.0000004% 0.0000006%  43.74°N 7.42°E
 5  Lambert azimuthal equal-area 0.0000008%         0% 0.0000008%  43.74°N 7.42°E
 6  Bonne                        0.0000012%         0% 0.0000013%  43.73°N 7.43°E
 7  Albers equal-area conic      0.0000013%         0% 0.0000014%  43.74°N 7.42°E, parallels 43.73°N 43.74°N
 8  Orthographic                 0.0000016% 0.0000011% 0.0000017%  43.74°N 7.42°E
 9  Mercator                       0.00659%    0.0208%         0%  43.74°N 7.42°E
10  Equirectangular                 0.0104%    0.0104%    0.0104%  43.74°N 7.42°E
11  Cylindrical equal-area          0.0198%         0%    0.0208%  43.74°N 7.42°E
12  Mollweide                         3.43%         0%      3.61%  43.74°N 7.42°E

    Picture                          Inside    Outside  Off globe
    stereographic.ppm                   168      1,032          0
    conformal-conic.ppm                 168      1,032          0
    transverse-mercator.ppm             168      1,032          0
    azimuthal-equidistant.ppm           168      1,032          0
    azimuthal-equal-area.ppm            168      1,032          0
    bonne.ppm                           168      1,032          0
    albers.ppm                          168      1,032          0
    orthographic.ppm                    168      1,032          0
    mercator.ppm                        168      1,032          0
    equirectangular.ppm                 168      1,032          0
    cylindrical-equal-area.ppm          167      1,033          0
    mollweide.ppm                       172      1,028          0

Fairest: Stereographic, at 43.74°N 7.42°E.
All the maps are side by side in ranking.svg.
