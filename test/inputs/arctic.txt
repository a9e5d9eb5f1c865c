outline
66.5 0
66.5 120
66.5 -120
