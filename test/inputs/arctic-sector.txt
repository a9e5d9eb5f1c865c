outline
68 -180
68 -80
68 20
88 20
88 -80
88 -180
