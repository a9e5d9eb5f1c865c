outline North Pacific
20 150
20 -140
55 -140
55 150
