outline
40 0
40 2
45 2
45 100
45 2
50 2
50 0
