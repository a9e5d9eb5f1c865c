outline Chile
-55 -75
-55 -68
-18 -68
-18 -75
outline Wedge
-90 -90
-90 -53
-65 -53
-65 -90
hole
-90 -100
-90 -40
-60 -40
-60 -100
