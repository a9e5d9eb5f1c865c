# Across the date line, with a lake in it.
outline Big island
-10  175
-10 -175
-20 -175
-20  175
hole
-14  179
-14 -179
-16  180
