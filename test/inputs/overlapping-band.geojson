{"type":"GeometryCollection","geometries":[{"type":"LineString","coordinates":[[0,-60],[10,-70]]},{"type":"Polygon","coordinates":[[[-180,30],[-60,30],[60,30],[200,30],[200,50],[60,50],[-60,50],[-180,50],[-180,30]]]}]}
