# Fiji, whose islands lie on both sides of the date line.
# A rough sketch for trying the program, and no statement of any border.
outline Viti Levu
-17.35 178.2
-17.6 178.6
-18.1 178.7
-18.27 178
-18.12 177.35
-17.85 177.26
-17.5 177.55
outline Vanua Levu
-16.13 -179.95
-16.55 179.6
-16.5 179.95
-16.78 179.9
-16.8 179.3
-17 178.7
-16.65 178.5
-16.4 179.3
outline Taveuni
-16.68 -179.87
-16.85 -179.83
-17.02 179.93
-16.88 179.92
outline Kadavu
-18.93 178.45
-19.05 178.5
-19.15 177.95
-19 178.15
outline Lakeba
-18.17 -178.82
-18.2 -178.75
-18.25 -178.81
