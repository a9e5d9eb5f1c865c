# How Much Maps Exaggerate

`fairmap` ranks map projections by how little they stretch a region.

## Outlines
A line that says `outline` or `hole` begins a ring, and may name it. Each line after that is a
corner: a latitude and a longitude in degrees, with south and west negative. `#` begins a comment.
