{"type": "FeatureCollection",
 "description": "Three countries of a world. A rough sketch for trying the program, and no statement of any border.",
 "features": [
  {"type": "Feature", "properties": {"NAME": "France", "CONTINENT": "Europe"},
   "geometry": {"type": "MultiPolygon", "coordinates": [
    [[[2.5, 51], [-4.7, 48.5], [-1.2, 46], [-1.8, 43.4], [3.2, 42.4], [7.5, 43.8], [6.1, 46.2], [8.2, 49], [2.5, 51]]],
    [[[9.4, 43], [8.6, 42.3], [9.2, 41.4], [9.6, 42.1], [9.4, 43]]],
    [[[-54, 5.7], [-54.4, 2.2], [-52.9, 2.2], [-51.6, 4.2], [-54, 5.7]]],
    [[[55.2, -21], [55.6, -21.4], [55.8, -21.2], [55.5, -20.9], [55.2, -21]]]]}},
  {"type": "Feature", "properties": {"NAME": "Spain", "CONTINENT": "Europe"},
   "geometry": {"type": "Polygon", "coordinates": [
    [[-9.2, 43.1], [-8.9, 41.9], [-6.2, 41.6], [-7.4, 37.2], [-5.6, 36], [-2.1, 36.8], [0.2, 38.7], [3.2, 42.4], [-1.8, 43.4], [-9.2, 43.1]]]}},
  {"type": "Feature", "properties": {"NAME": "Madagascar", "CONTINENT": "Africa"},
   "geometry": {"type": "Polygon", "coordinates": [
    [[49.3, -12], [44.4, -16.2], [43.3, -22], [45.1, -25.6], [47.1, -24.9], [50.4, -15.4], [49.3, -12]]]}}
]}
