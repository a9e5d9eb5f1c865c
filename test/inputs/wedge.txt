outline
40 20
70 20
56 140
54 140
