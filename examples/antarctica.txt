# Antarctica, whose coast goes round the south pole.
# A rough sketch for trying the program, and no statement of any border.
outline Coast
-70.5 0
-70 20
-68.6 34
-69.7 39
-66 53
-67.8 69
-70 73
-66.5 86
-65.7 103
-66.8 120
-66.2 135
-68.4 150
-71.3 170
-75 163
-78 166
-78.3 -163
-75.3 -145
-74 -125
-75 -106
-72 -101
-73.3 -80
-70 -75
-68.5 -67
-65 -64
-63.3 -57
-67.5 -62
-74 -61
-77.5 -48
-78 -36
-74 -20
-71 -11
