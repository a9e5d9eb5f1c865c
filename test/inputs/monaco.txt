outline
43.72 7.40
43.75 7.43
43.74 7.44
