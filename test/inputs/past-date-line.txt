outline
-14 173
-15 -171
-22 -176
-20 176
