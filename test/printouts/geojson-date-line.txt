# Two halves meet at the date line, in a box across it. The file has a byte order mark.
test/inputs/fiji-halves --within 170,-25,-170,-15 --favor shape --width 40
The region is about 124,000 km², where shape matters more.

 #  Projection                        Score       Area      Shape  Center
 1  Lambert conformal conic        0.00511%    0.0162%         0%  17.67°S 179.50°E, parallels 18.38°S 16.95°S
 2  Stereographic                  0.00631%    0.0200%         0%  17.80°S 179.21°E
 3  Azimuthal equidistant           0.0111%   0.00666%    0.0115%  17.75°S 179.20°E
 4  Transverse Mercator             0.0130%    0.0412%         0%  17.71°S 179.22°E
 5  Albers equal-area conic         0.0153%         0%    0.0162%  17.67°S 179.50°E, parallels 18.38°S 16.95°S
 6  Lambert azimuthal equal-area    0.0163%         0%    0.0172%  17.74°S 179.20°E
 7  Bonne                           0.0199%         0%    0.0210%  17.81°S 179.17°E
 8  Orthographic                    0.0333%    0.0200%    0.0344%  17.75°S 179.20°E
 9  Mercator                         0.252%     0.800%         0%  17.71°S 179.50°E
10  Equirectangular                  0.399%     0.399%     0.399%  17.73°S 179.50°E
11  Cylindrical equal-area           0.759%         0%     0.800%  17.73°S 179.50°E
12  Mollweide                         17.8%         0%      18.9%  17.71°S 179.18°E

    Picture                          Inside    Outside  Off globe
    conformal-conic.ppm                 538        662          0
    stereographic.ppm                   538        662          0
    azimuthal-equidistant.ppm           538        662          0
    transverse-mercator.ppm             538        662          0
    albers.ppm                          538        662          0
    azimuthal-equal-area.ppm            538        662          0
    bonne.ppm                           538        662          0
    orthographic.ppm                    538        662          0
    mercator.ppm                        551        649          0
    equirectangular.ppm                 549        651          0
    cylindrical-equal-area.ppm          549        651          0
    mollweide.ppm                       640        560          0

Fairest: Lambert conformal conic, at 17.67°S 179.50°E, parallels 18.38°S 16.95°S.
All the maps are side by side in ranking.svg.
