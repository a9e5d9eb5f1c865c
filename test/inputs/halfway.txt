outline
-14 172
-15 187
-23 184
-21 176
