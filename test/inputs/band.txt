outline
30 -180
30 -60
30 60
30 180
50 180
50 60
50 -60
50 -180
