# Reviews

## 2027-01-07, after `--round`

### What I tried
- 260 random GeoJSON regions, with holes, boxes, poles, the date line and every step of `--round`,
  against a separate model of the area and of each printed map's score. They agreed within 2%, but
  for seven cones near a pole. There my model gave no answer, or was up to 5% off, and the one that
  I refined then agreed.
- 500 regions on a 30° grid, full of shared edges and ties, for the area, the middle meridian, the
  cut and whether Mercator can show them. All agreed.
- 140 small lands with far-off islets, against a search of the whole globe. See gaps 1 and 2.
- Halfway cases and bad steps for `--round`, the whole globe, hemispheres, and regions 20 cm wide.
- GeoJSON cut short at every byte, given twice, nested deeply, and with odd properties. Pipes, links,
  odd file names, and a picture as input. I looked at two rounded sheets in a browser.
- Up to a million corners, as a world, grid cells, dots, overlapping circles and lakes. Each took
  under 10 seconds, except one polygon with 50,000 lakes (18) or 100,000 (45).

Nothing panicked.

### Bug: a polygon that covers no land changes the winner and the centers
Simplifying a file, or rounding its numbers, often collapses an islet to a point or a line. Here the
second polygon is one. Run it with `--favor shape`:

    {"type":"MultiPolygon","coordinates":[
      [[[0,40],[2,40],[2,50],[0,50],[0,40]]],
      [[[-176,-44],[-176,-44],[-176,-44],[-176,-44]]]]}

**The right answer** is the one for the first polygon alone: transverse Mercator wins with 0.00146%
at 44.85°N 1.00°E, and Albers is centered on 1.00°E. By rules 9 and 11 in NOTES.md, the region is
exactly the land that's covered, and Albers is on that land's middle meridian. README.md says that
only the land decides whether a map can show the region, and where it's centered. The program itself
refuses such a polygon, when it's alone, as enclosing no area.

**What it did:** with no warning, and the same 175,000 km², it picked Bonne with 0.0341%, which is 23
times worse. Transverse Mercator came seventh, with 3.22% at 0.85°S 85.35°W, and Albers was centered
on 87.00°W. A polygon that's collapsed to a line changes the winner too, as does a typed outline.

NOTES.md lets a spike with no width count as part of its outline. I don't read that as covering a
whole polygon with no land, but the owner may.

### Gaps for the owner to decide
README.md or NOTES.md names each of the first five. A box here is WEST,SOUTH,EAST,NORTH, as an
outline of four corners.

1. **The search can miss the fairest map, and east and west aren't treated alike.** For the boxes
   -124,-53,-122,-51.8 and -51,-70,-50.92,-69.92 with `--favor area`, the pick is Lambert azimuthal
   with 0.104%, and Bonne gets 0.132%. For their mirror image, with each longitude negated, the pick
   is Bonne with 0.0369%. The same Bonne map, mirrored to 69.54°S 123.00°W, would have won the first.
   It's centered within the region's own latitudes and longitudes.
2. **A small land with a far-off islet scores too low, which can change the pick.** For the boxes
   -158,26,-157.8,26.3 and 109,53,109.03,53.03 with `--favor shape`, it prints stereographic 0.0140%,
   Bonne 0.0145% and the conformal conic 0.0211%. Those maps really score 0.0227%, 0.0284% and
   0.0215%, so the third is the fairest. README.md warned only of islands under a 500th of the
   region's extent, but one that's a 200th of its width still scored 6% too low.
3. **A parallel that prints as 90.00° isn't the one that's scored.** NOTES.md asks about the conic.
   It also reaches the cylinders: for the box 10,86,40,88 with `--favor area --round 10`, the
   cylindrical equal-area is ranked at "90.00°N", where no such map exists, with 15923%.
4. **`--round` can lose every whole map.** Land from pole to pole, and from 175°W east to 177°W, has
   a whole Mollweide map. With `--round 10` the pick is cut, and it says "No map that was tried keeps
   the region whole", with no hint that a finer step would.
5. **A map that prints as polar may not be on the middle meridian.** For the band from 23.5°S to
   23.5°N, right round the globe, the pick is at "90.00°S 2.44°E" rather than on 0°.
6. **`--globe` can leave land out of a map that's called whole.** A map that keeps shapes goes on
   forever, so its picture has to stop somewhere, but neither README.md nor NOTES.md says so. For the
   boxes 0,-30,60,30 and 20,80,40,84, Mercator's picture has only 210 more pixels inside than for
   the first box alone, since most of the second is beyond its top.
