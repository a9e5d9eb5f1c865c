# Chile, which is long from north to south.
# A rough sketch for trying the program, and no statement of any border.
outline Mainland
-18.3 -70.4
-17.6 -69.5
-19.4 -68.5
-22.8 -67.8
-23 -67
-24.5 -68.4
-26.9 -68.3
-28.4 -69.7
-31.4 -70.5
-34.2 -69.8
-36.7 -71.1
-38.6 -70.8
-40.8 -71.9
-44.8 -71.2
-47.7 -72.4
-49.3 -73.4
-52 -71.9
-52.3 -68.6
-54.9 -68.6
-55.6 -68
-55 -71
-52.8 -74.7
-48.7 -75.6
-46.6 -75.6
-44.4 -73.2
-43.2 -74.3
-39.9 -73.7
-37.2 -73.6
-32.4 -71.4
-28.9 -71.5
-21.4 -70.1
