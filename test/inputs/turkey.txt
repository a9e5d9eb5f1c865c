outline
41.8 27
42 35
41.5 42.8
39.7 44.5
37.1 44.5
36 36
36.7 28
39.5 26
