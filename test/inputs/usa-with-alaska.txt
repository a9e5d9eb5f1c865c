outline
49 -124
49 -95
45 -83
47 -68
35 -76
25 -81
30 -85
26 -97
33 -118
40 -124
outline
71 -157
70 -141
60 -141
52 173
59 -160
66 -168
