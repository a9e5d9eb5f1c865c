outline France
43 -2
43 7
51 7
51 -2
outline New Caledonia
-22 164
-22 167
-20 167
-20 164
hole
-30 160
-30 170
-10 170
-10 160
