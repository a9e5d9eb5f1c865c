{"type":"FeatureCollection","features":[
{"type":"Feature","properties":{"NAME":"Spain","CODE":724},"geometry":{"type":"Polygon","coordinates":[[[-9,36],[0,36],[0,43],[-9,43],[-9,36]]]}},
{"type":"Feature","properties":{"NAME":"France","CODE":250},"geometry":{"type":"MultiPolygon","coordinates":[[[[-54,2],[-52,2],[-52,5.5],[-54,5.5],[-54,2]]],[[[-2,43],[7,43],[7,51],[-2,51],[-2,43]]],[[[55.2,-21.4],[55.8,-21.4],[55.8,-20.9],[55.2,-20.9],[55.2,-21.4]]]]}},
{"type":"Feature","properties":{"NAME":"France","CODE":250,"CITY":"Paris"},"geometry":{"type":"Point","coordinates":[2.35,48.86]}},
{"type":"Feature","properties":null,"geometry":null},
{"type":"Feature","properties":{"NAME":"Fiji","CODE":242},"geometry":{"type":"Polygon","coordinates":[[[177,-19],[-178,-19],[-178,-16],[177,-16],[177,-19]]]}}
]}
