#!/bin/sh
# With --round, the centers and the parallels are multiples of a step.
set -e

# Runs the program, and expects it to print what's on standard input.
expect_printout() {
  "$PROGRAM" "$@" > out
  diff - out
}

# The United States, whose Albers scores 0.311% unrounded.
cat > usa.txt <<'END'
outline
49 -124
49 -95
45 -83
47 -68
35 -76
25 -81
30 -85
26 -97
33 -118
40 -124
END
expect_printout usa.txt --favor area --round 1 --width 40 <<'END'
The region is about 8,740,000 km², where area matters more.

 #  Projection                        Score       Area      Shape  Center
 1  Albers equal-area conic          0.315%         0%      1.00%  39.00°N 96.00°W, parallels 33.00°N 45.00°N
 2  Lambert azimuthal equal-area     0.429%         0%      1.36%  40.00°N 98.00°W
 3  Bonne                            0.517%         0%      1.64%  40.00°N 97.00°W
 4  Azimuthal equidistant            0.581%     0.532%     0.914%  41.00°N 97.00°W
 5  Lambert conformal conic          0.948%     0.999%         0%  38.00°N 96.00°W, parallels 32.00°N 44.00°N
 6  Stereographic                     1.52%      1.61%         0%  41.00°N 97.00°W
 7  Orthographic                      1.78%      1.63%      2.80%  41.00°N 97.00°W
 8  Transverse Mercator               3.05%      3.21%         0%  38.00°N 97.00°W
 9  Mollweide                         3.67%         0%      12.1%  38.00°N 99.00°W
10  Cylindrical equal-area            5.14%         0%      17.2%  39.00°N 96.00°W
11  Equirectangular                   8.25%      8.25%      8.25%  39.00°N 96.00°W
12  Mercator                          16.2%      17.2%         0%  38.00°N 96.00°W

    Picture                          Inside    Outside  Off globe
    albers.ppm                          546        654          0
    azimuthal-equal-area.ppm            556        644          0
    bonne.ppm                           545        655          0
    azimuthal-equidistant.ppm           552        648          0
    conformal-conic.ppm                 544        656          0
    stereographic.ppm                   546        654          0
    orthographic.ppm                    560        640          0
    transverse-mercator.ppm             550        650          0
    mollweide.ppm                       505        695          0
    cylindrical-equal-area.ppm          465        735          0
    equirectangular.ppm                 472        728          0
    mercator.ppm                        478        722          0

Fairest: Albers equal-area conic, at 39.00°N 96.00°W, parallels 33.00°N 45.00°N.
All the maps are side by side in ranking.svg.
END

# One feature of a GeoJSON file.
cat > pacific.geojson <<'END'
{"type": "FeatureCollection", "features": [{"type": "Feature", "properties": {"NAME": "Australia"}, "geometry": {"type": "MultiPolygon", "coordinates": [[[[142, -11], [153, -25], [149, -38], [131, -32], [116, -35], [114, -22], [131, -12], [140, -17], [142, -11]]]]}}, {"type": "Feature", "properties": {"NAME": "Fiji"}, "geometry": {"type": "MultiPolygon", "coordinates": [[[[173, -14], [189, -15], [184, -22], [176, -20], [173, -14]]]]}}]}
END
expect_printout pacific.geojson --only NAME=Australia --favor shape --round 5 --width 40 <<'END'
The region is about 7,470,000 km², where shape matters more.

 #  Projection                        Score       Area      Shape  Center
 1  Lambert conformal conic          0.333%      1.06%         0%  25.00°S 135.00°E, parallels 30.00°S 20.00°S
 2  Stereographic                    0.397%      1.26%         0%  25.00°S 135.00°E
 3  Azimuthal equidistant            0.700%     0.419%     0.725%  25.00°S 135.00°E
 4  Transverse Mercator              0.777%      2.48%         0%  25.00°S 135.00°E
 5  Albers equal-area conic           1.02%         0%      1.08%  25.00°S 135.00°E, parallels 30.00°S 20.00°S
 6  Lambert azimuthal equal-area      1.03%         0%      1.09%  25.00°S 135.00°E
 7  Bonne                             1.39%         0%      1.46%  25.00°S 135.00°E
 8  Orthographic                      2.13%      1.28%      2.21%  25.00°S 135.00°E
 9  Mercator                          2.97%      9.69%         0%  25.00°S 135.00°E
10  Equirectangular                   4.75%      4.73%      4.75%  25.00°S 135.00°E
11  Cylindrical equal-area            9.21%         0%      9.73%  25.00°S 135.00°E
12  Mollweide                         14.7%         0%      15.5%  25.00°S 135.00°E

    Picture                          Inside    Outside  Off globe
    conformal-conic.ppm                 554        646          0
    stereographic.ppm                   554        646          0
    azimuthal-equidistant.ppm           556        644          0
    transverse-mercator.ppm             557        643          0
    albers.ppm                          565        635          0
    azimuthal-equal-area.ppm            556        644          0
    bonne.ppm                           559        641          0
    orthographic.ppm                    558        642          0
    mercator.ppm                        568        632          0
    equirectangular.ppm                 580        620          0
    cylindrical-equal-area.ppm          580        620          0
    mollweide.ppm                       505        695          0

Fairest: Lambert conformal conic, at 25.00°S 135.00°E, parallels 30.00°S 20.00°S.
All the maps are side by side in ranking.svg.
END

# The middle meridian is 179.5°E, which is exactly halfway.
cat > fiji.txt <<'END'
outline
-14 172
-15 187
-23 184
-21 176
END
expect_printout fiji.txt --favor shape --round 1 --width 40 <<'END'
The region is about 1,010,000 km², where shape matters more.

 #  Projection                        Score       Area      Shape  Center
 1  Lambert conformal conic         0.0446%     0.141%         0%  18.00°S 180.00°W, parallels 20.00°S 16.00°S
 2  Stereographic                   0.0574%     0.182%         0%  17.00°S 180.00°W
 3  Azimuthal equidistant           0.0979%    0.0620%     0.101%  18.00°S 180.00°W
 4  Transverse Mercator              0.108%     0.342%         0%  18.00°S 180.00°W
 5  Albers equal-area conic          0.136%         0%     0.144%  18.00°S 180.00°W, parallels 20.00°S 16.00°S
 6  Lambert azimuthal equal-area     0.144%         0%     0.152%  18.00°S 180.00°W
 7  Bonne                            0.197%         0%     0.208%  17.00°S 179.00°W
 8  Orthographic                     0.294%     0.186%     0.304%  18.00°S 180.00°W
 9  Mercator                         0.794%      2.53%         0%  18.00°S 180.00°W
10  Equirectangular                   1.26%      1.26%      1.26%  18.00°S 180.00°W
11  Cylindrical equal-area            2.40%         0%      2.53%  18.00°S 180.00°W
12  Mollweide                         17.7%         0%      18.8%  18.00°S 180.00°W

    Picture                          Inside    Outside  Off globe
    conformal-conic.ppm                 475        725          0
    stereographic.ppm                   474        726          0
    azimuthal-equidistant.ppm           475        725          0
    transverse-mercator.ppm             473        727          0
    albers.ppm                          474        726          0
    azimuthal-equal-area.ppm            475        725          0
    bonne.ppm                           475        725          0
    orthographic.ppm                    477        723          0
    mercator.ppm                        492        708          0
    equirectangular.ppm                 495        705          0
    cylindrical-equal-area.ppm          494        706          0
    mollweide.ppm                       570        630          0

Fairest: Lambert conformal conic, at 18.00°S 180.00°W, parallels 20.00°S 16.00°S.
All the maps are side by side in ranking.svg.
END

# The finest step.
cat > turkey.txt <<'END'
outline
41.8 27
42 35
41.5 42.8
39.7 44.5
37.1 44.5
36 36
36.7 28
39.5 26
END
expect_printout turkey.txt --favor area --round 0.5 --width 40 <<'END'
The region is about 890,000 km², where area matters more.

 #  Projection                        Score       Area      Shape  Center
 1  Albers equal-area conic         0.0218%         0%    0.0691%  39.00°N 35.50°E, parallels 37.50°N 40.50°N
 2  Bonne                           0.0511%         0%     0.162%  39.00°N 35.00°E
 3  Lambert azimuthal equal-area    0.0517%         0%     0.163%  39.50°N 35.50°E
 4  Lambert conformal conic         0.0651%    0.0686%         0%  39.00°N 35.50°E, parallels 37.50°N 40.50°N
 5  Azimuthal equidistant           0.0728%    0.0676%     0.109%  39.50°N 35.50°E
 6  Stereographic                    0.193%     0.203%         0%  39.50°N 35.50°E
 7  Orthographic                     0.219%     0.203%     0.328%  39.50°N 35.50°E
 8  Transverse Mercator              0.394%     0.416%         0%  39.00°N 35.50°E
 9  Mollweide                         1.31%         0%      4.20%  39.00°N 35.50°E
10  Cylindrical equal-area            1.39%         0%      4.48%  39.00°N 35.50°E
11  Equirectangular                   2.21%      2.21%      2.21%  39.00°N 35.50°E
12  Mercator                          4.23%      4.46%         0%  39.00°N 35.50°E

    Picture                          Inside    Outside  Off globe
    albers.ppm                          420        780          0
    bonne.ppm                           421        779          0
    azimuthal-equal-area.ppm            420        780          0
    conformal-conic.ppm                 420        780          0
    azimuthal-equidistant.ppm           420        780          0
    stereographic.ppm                   419        781          0
    orthographic.ppm                    421        779          0
    transverse-mercator.ppm             419        781          0
    mollweide.ppm                       427        773          0
    cylindrical-equal-area.ppm          431        769          0
    equirectangular.ppm                 429        771          0
    mercator.ppm                        432        768          0

Fairest: Albers equal-area conic, at 39.00°N 35.50°E, parallels 37.50°N 40.50°N.
All the maps are side by side in ranking.svg.
END

# The coarsest step.
cat > south-america.txt <<'END'
outline
12 -72
-6 -35
-23 -42
-39 -58
-55 -68
-46 -75
-18 -71
-5 -81
END
expect_printout south-america.txt --favor area --round 10 --width 40 <<'END'
The region is about 17,700,000 km², where area matters more.

 #  Projection                        Score       Area      Shape  Center
 1  Lambert azimuthal equal-area     0.966%         0%      3.09%  20.00°S 60.00°W
 2  Bonne                             1.18%         0%      3.78%  10.00°S 60.00°W
 3  Azimuthal equidistant             1.35%      1.25%      2.04%  20.00°S 60.00°W
 4  Albers equal-area conic           2.67%         0%      8.69%  20.00°S 60.00°W, parallels 30.00°S 10.00°S
 5  Transverse Mercator               3.22%      3.40%         0%  20.00°S 60.00°W
 6  Stereographic                     3.60%      3.80%         0%  20.00°S 60.00°W
 7  Orthographic                      4.24%      3.93%      6.44%  20.00°S 60.00°W
 8  Mollweide                         5.68%         0%      19.1%  20.00°S 60.00°W
 9  Cylindrical equal-area            6.57%         0%      22.3%  20.00°S 60.00°W
10  Lambert conformal conic           7.08%      7.48%         0%  20.00°S 60.00°W, parallels 30.00°S 10.00°S
11  Equirectangular                   10.5%      10.5%      10.6%  20.00°S 60.00°W
12  Mercator                          20.9%      22.1%         0%  20.00°S 60.00°W

    Picture                          Inside    Outside  Off globe
    azimuthal-equal-area.ppm            231        969          0
    bonne.ppm                           223        977          0
    azimuthal-equidistant.ppm           224        976          0
    albers.ppm                          244        956          0
    transverse-mercator.ppm             227        973          0
    stereographic.ppm                   220        980          0
    orthographic.ppm                    235        958          7
    mollweide.ppm                       199      1,001          0
    cylindrical-equal-area.ppm          255        945          0
    conformal-conic.ppm                 212        988          0
    equirectangular.ppm                 222        978          0
    mercator.ppm                        197      1,003          0

Fairest: Lambert azimuthal equal-area, at 20.00°S 60.00°W.
All the maps are side by side in ranking.svg.
END

# A box moves the middle meridian, here to 102.5°W, before it's rounded.
"$PROGRAM" usa.txt --favor area --within -115,20,-90,50 --round 5 --width 40 -o boxed > out
grep -q 'Albers.*°N 100.00°W, parallels' out
grep -q '°N 100.00°W<' boxed/ranking.svg

for step in 3 0 '' ' 1'; do
  status=0
  "$PROGRAM" fiji.txt --favor area --round "$step" -o refused > out 2> errors || status=$?
  test "$status" -eq 2
  grep -qF '0.5, 1, 5 or 10' errors
  test ! -s out
  test ! -e refused
done
