
  {"geometries": [{"coordinates": [[[[177, -19, 0], [180, -19, 0], [180, -16, 12.5], [177, -17, 0], [177, -19, 0]]], [[[-180, -19], [-178, -18], [-180, -16], [-180, -19]]]], "type": "MultiPolygon"}, {"type": "LineString", "coordinates": [[0, 0], [10, 10]]}, {"type": "Polygon", "coordinates": [[[176.9, -12.6], [177.2, -12.6], [177.2, -12.4], [176.9, -12.4], [176.9, -12.6]]]}], "bbox": [176.9, -19, -178, -12.4], "type": "GeometryCollection"}
