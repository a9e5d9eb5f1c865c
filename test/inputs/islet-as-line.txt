outline Region 1
-18 -70.3
-18 -69
-23 -67
-33 -70
-52 -72
-55 -67
-53 -75
-37 -73.5
outline 2
-27 -109.5
-27.2 -109.3
-27.1 -109.4
