{"type": "FeatureCollection", "features": [{"type": "Feature", "properties": {"NAME": "Australia"}, "geometry": {"type": "MultiPolygon", "coordinates": [[[[142, -11], [153, -25], [149, -38], [131, -32], [116, -35], [114, -22], [131, -12], [140, -17], [142, -11]]]]}}, {"type": "Feature", "properties": {"NAME": "Fiji"}, "geometry": {"type": "MultiPolygon", "coordinates": [[[[173, -14], [189, -15], [184, -22], [176, -20], [173, -14]]]]}}]}
