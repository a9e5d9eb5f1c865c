outline
30 0
30 120
30 -120
hole
60 0
60 120
60 -120
