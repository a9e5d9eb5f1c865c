outline
-80 -60
-80 20
90 20
90 -60
