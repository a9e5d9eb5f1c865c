outline
49 -124
49 -95
45 -83
47 -68
35 -76
25 -81
30 -85
26 -97
33 -118
40 -124
