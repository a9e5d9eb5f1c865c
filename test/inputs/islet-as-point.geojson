{"type":"MultiPolygon","coordinates":[
[[[0,40],[2,40],[2,50],[0,50],[0,40]]],
[[[-176,-44],[-176,-44],[-176,-44],[-176,-44]]]]}
