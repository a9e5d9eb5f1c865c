outline
-70 -180
-66 -60
-68 60
-70 180
-90 180
-90 -180
