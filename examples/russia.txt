# Russia, whose east end and Wrangel Island cross the date line.
# A rough sketch for trying the program, and no statement of any border.
outline Mainland
69.5 31
68 39.5
66.5 41
66.5 34
64 36
65 40
66.2 44
68.5 43.5
67 46.5
68.8 54
69.7 61
68.5 68
71 67
73 70.5
72.3 78
73.6 81
75.3 89
77.7 104
76 113.5
73.7 111
73 123
73.3 128
70.9 131
72.7 141
72 150
70.9 153
70.8 159
69.6 161
69.9 171
69 180
67.2 -174.5
66.1 -169.7
64.3 -173
65.5 -179
64.6 177.7
62.5 179.3
60 170.3
59.8 164.5
56.1 163.2
53.2 160
51 156.7
55.5 155.6
57.8 157
62.4 164.5
61.5 157
59.2 154.5
59.3 143
54.7 135.2
53.3 141.3
48.5 140.2
43.4 135
42.5 130.7
45 131.3
45.1 133
48.3 134.7
47.8 131
49.7 127.5
53.5 123.5
49.9 118
49.2 110
50.3 103
52 99
49.9 97.5
50.7 92
49.2 87.3
51 83
50.9 80
54.2 76.5
53.6 73.5
55.3 69
54 61.3
50.8 61
51.7 51
49.5 46.8
46.3 49
44.6 46.8
41.4 48
43.4 40
45.2 36.8
47.2 39.2
49.6 40
50.4 35.5
52.3 31.8
55.6 30.9
56.2 28.1
59.5 28
60 30
60.6 27.9
62.9 31.5
66.9 29.1
68.9 28.5
outline Novaya Zemlya
70.6 57
71.7 51.6
75.2 56
77 67.5
76.2 68.5
74.3 59
72.3 55.5
outline Sakhalin
46 142
54.3 142.6
49 144.3
49.2 143.1
46.4 143.5
outline Wrangel Island
70.8 178.8
71.5 180
71.2 -177.5
