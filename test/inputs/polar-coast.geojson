{"type": "Feature", "properties": {}, "geometry": {"type": "Polygon", "coordinates": [[[-180, -70], [-60, -66], [60, -68], [180.00000000000006, -70], [180.00000000000006, -90.00000000000003], [-180, -90.00000000000003], [-180, -70]]]}}
