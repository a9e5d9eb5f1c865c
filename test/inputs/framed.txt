outline
0 0
0 40
40 40
40 0
hole
-5 -5
-5 45
10 45
10 -5
hole
30 -5
30 45
45 45
45 -5
hole
-5 -5
-5 10
45 10
45 -5
hole
-5 25
-5 45
45 45
45 25
