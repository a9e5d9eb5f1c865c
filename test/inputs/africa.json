{"type":"FeatureCollection","features":[
{"type":"Feature","properties":{"NAME":"Lesotho","CONTINENT":"Africa","CODE":426},"geometry":{"type":"Polygon","coordinates":[[[24,-31],[26,-31],[26,-28],[24,-28],[24,-31]]]}},
{"type":"Feature","properties":{"NAME":"South Africa","CONTINENT":"Africa","CODE":710},"geometry":{"type":"Polygon","coordinates":[[[18,-34],[32,-34],[32,-24],[18,-24],[18,-34]],[[24,-31],[26,-31],[26,-28],[24,-28],[24,-31]]]}},
{"type":"Feature","properties":{"NAME":"Madagascar","CONTINENT":"Africa","CODE":450},"geometry":{"type":"Polygon","coordinates":[[[44,-25],[50,-25],[50,-12],[44,-12],[44,-25]]]}},
{"type":"Feature","properties":{"NAME":"Spain","CONTINENT":"Europe","CODE":724},"geometry":{"type":"Polygon","coordinates":[[[-9,36],[0,36],[0,43],[-9,43],[-9,36]]]}}
]}
