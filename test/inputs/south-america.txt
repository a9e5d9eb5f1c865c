outline
12 -72
-6 -35
-23 -42
-39 -58
-55 -68
-46 -75
-18 -71
-5 -81
