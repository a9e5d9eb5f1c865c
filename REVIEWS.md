# Reviews

## 2027-01-07, after `--round`

### What I tried
- 260 random GeoJSON regions, with holes, boxes, poles, the date line and every step of `--round`,
  against a separate model of the area and of each printed map's score. They agreed within 2%, but
  for seven cones near a pole. There my model gave no answer, or was up to 5% off, and the one that
  I refined then agreed.
- 500 regions on a 30° grid, full of shared edges and ties, for the area, the middle meridian, the
  cut and whether Mercator can show them. All agreed.
- 140 small lands with far-off islets, against a search of the whole globe. See gaps 1 and 2.
- Halfway cases and bad steps for `--round`, the whole globe, hemispheres, and regions 20 cm wide.
- GeoJSON cut short at every byte, given twice, nested deeply, and with odd properties. Pipes, links,
  odd file names, and a picture as input. I looked at two rounded sheets in a browser.
- Up to a million corners, as a world, grid cells, dots, overlapping circles and lakes. Each took
  under 10 seconds, except one polygon with 50,000 lakes (18) or 100,000 (45).

Nothing panicked.

### Bug: a polygon that covers no land changes the winner and the centers
Simplifying a file, or rounding its numbers, often collapses an islet to a point or a line. Here the
second polygon is one. Run it with `--favor shape`:

    {"type":"MultiPolygon","coordinates":[
      [[[0,40],[2,40],[2,50],[0,50],[0,40]]],
      [[[-176,-44],[-176,-44],[-176,-44],[-176,-44]]]]}

**The right answer** is the one for the first polygon alone: transverse Mercator wins with 0.00146%
at 44.85°N 1.00°E, and Albers is centered on 1.00°E. By rules 9 and 11 in NOTES.md, the region is
exactly the land that's covered, and Albers is on that land's middle meridian. README.md says that
only the land decides whether a map can show the region, and where it's centered. The program itself
refuses such a polygon, when it's alone, as enclosing no area.

**What it did:** with no warning, and the same 175,000 km², it picked Bonne with 0.0341%, which is 23
times worse. Transverse Mercator came seventh, with 3.22% at 0.85°S 85.35°W, and Albers was centered
on 87.00°W. A polygon that's collapsed to a line changes the winner too, as does a typed outline.

NOTES.md lets a spike with no width count as part of its outline. I don't read that as covering a
whole polygon with no land, but the owner may.

### Gaps for the owner to decide
README.md or NOTES.md names each of the first five. A box here is WEST,SOUTH,EAST,NORTH, as an
outline of four corners.

1. **The search can miss the fairest map, and east and west aren't treated alike.** For the boxes
   -124,-53,-122,-51.8 and -51,-70,-50.92,-69.92 with `--favor area`, the pick is Lambert azimuthal
   with 0.104%, and Bonne gets 0.132%. For their mirror image, with each longitude negated, the pick
   is Bonne with 0.0369%. The same Bonne map, mirrored to 69.54°S 123.00°W, would have won the first.
   It's centered within the region's own latitudes and longitudes.
2. **A small land with a far-off islet scores too low, which can change the pick.** For the boxes
   -158,26,-157.8,26.3 and 109,53,109.03,53.03 with `--favor shape`, it prints stereographic 0.0140%,
   Bonne 0.0145% and the conformal conic 0.0211%. Those maps really score 0.0227%, 0.0284% and
   0.0215%, so the third is the fairest. README.md warned only of islands under a 500th of the
   region's extent, but one that's a 200th of its width still scored 6% too low.
3. **A parallel that prints as 90.00° isn't the one that's scored.** NOTES.md asks about the conic.
   It also reaches the cylinders: for the box 10,86,40,88 with `--favor area --round 10`, the
   cylindrical equal-area is ranked at "90.00°N", where no such map exists, with 15923%.
4. **`--round` can lose every whole map.** Land from pole to pole, and from 175°W east to 177°W, has
   a whole Mollweide map. With `--round 10` the pick is cut, and it says "No map that was tried keeps
   the region whole", with no hint that a finer step would.
5. **A map that prints as polar may not be on the middle meridian.** For the band from 23.5°S to
   23.5°N, right round the globe, the pick is at "90.00°S 2.44°E" rather than on 0°.
6. **`--globe` can leave land out of a map that's called whole.** A map that keeps shapes goes on
   forever, so its picture has to stop somewhere, but neither README.md nor NOTES.md says so. For the
   boxes 0,-30,60,30 and 20,80,40,84, Mercator's picture has only 210 more pixels inside than for
   the first box alone, since most of the second is beyond its top.

## 2027-01-07, a second look
The code is as it was for the review above, so its bug and its gaps stand. A box is again
WEST,SOUTH,EAST,NORTH, typed as an outline of four corners.

### What I tried
- About 300 random typed regions, with polar caps, wedges, holes, `--within` and `--round`. Each area
  was within 1.2% of a separate model's, as was the share of pixels inside on the equal-area globes,
  to 1.2 points. No close-up had land running off its edge, and the counts added up.
- 70 wide regions with an islet near the seam, for the ink and the printed center. I looked at the
  sheets for a thin corridor and for a gore that reaches a pole.
- Nine regions without `--round`, for both favors, against a build from before that option. Every
  printout and file was the same.
- `--only` with `=`, commas, tabs, accents, emoji and an empty value. Odd boxes, widths and folders,
  options given twice, and a save that fails partway.
- Ragged coasts of up to a million corners, with a lake and a far island, took up to 16 seconds.
  126,000 grid cells cut by a box took 20, and one country given 60 times took 31. The area of 40,000
  thin fields was right.

Nothing panicked, and none of these bugs changed a pick.

### Bug 1: one lake or a box turns seconds into minutes, if a detailed border follows a meridian
This border follows 141°W, with a corner every 10 m that wavers by half a meter:

    awk 'BEGIN { print "outline"
      for (i = 0; i < 100000; i++) printf "%.5f %.5f\n", 60 + i * 0.00009, -141 + i % 2 * 0.00001
      print "69 -160\n60 -160" }' > border.txt
    (cat border.txt; printf 'hole\n64 -150\n64 -149\n65 -149\n') > lake.txt

**The right answer** comes in seconds. `border.txt --favor area` takes 3, the lake is far from that
border, and README.md gives about 15 for a coast with ten times the corners.

**What it did:** `lake.txt --favor area` took 5 minutes 48 seconds. I stopped
`border.txt --favor area --within -155,50,-130,80` after 9 minutes. As GeoJSON, with a lake, 10,000
such corners took 5 seconds and 30,000 took 27. With random wavering, I stopped 100,000 at 100 seconds.

With no hole, land that's given as a raster's rows is slow too. These 40,000 corners took 95 seconds
on four cores:

    awk 'BEGIN { for (i = 0; i < 10000; i++) { s = 40 + i / 1000; w = 10 + sin(i / 500)
      printf "outline\n%f %f\n%f 20\n%f 20\n%f %f\n", s, w, s, s + 0.001, s + 0.001, w } }' > rows.txt

### Bug 2: an islet at the map's edge isn't drawn
Take the boxes -120,-30,-50,50 and -10,-30,140,60, and the islet -151.008,-49,-150.958,-48.95, with
`--favor area`.

**The right answer** has the islet inked in mollweide.ppm. That map is ranked third, as whole, and
NOTES.md says "An islet that no middle falls in is still inked."

**What it did:** the picture shows the two large lands, and no trace of the islet. With `--globe`,
the box 0,-89.99,1,-89.98 likewise has no ink on Mollweide, the equirectangular or the cylindrical
equal-area. In those last two, all 480,000 pixels are off the globe.

### Bug 3: a conformal conic that's rounded onto the equator is said to show the north pole
Take the box -60,-80,20,90, with `--favor shape --round 10`.

**The right answer** for the conformal conic is "can't show the whole region". With parallels at 40°S
and 40°N it's Mercator's map, which is infinite at both poles, and NOTES.md says that no map can show
a region that reaches where it's infinite. The same run says so of Mercator, and the box's mirror
image, -60,-90,20,80, gets that answer for the conic.

**What it did:** it ranked the conic sixth, as whole, with 27.5% at "0.00°N 20.00°W, parallels
40.00°S 40.00°N". Its close-up is a thin upright strip, with 430,800 of 480,000 pixels off the globe.

### More gaps for the owner to decide
7. **A whole map can cut the region at its printed center.** For the two large boxes of bug 2 and the
   islet -160.194,39,-160.144,39.05, with `--favor shape`, Mollweide and Bonne are whole at
   "19.81°E". Set up at just that, their seam is on 160.19°W, and cuts 350 m off the islet. The ticket
   asks for two decimals, but rule 12 says that the printed map is the scored one.
8. **Land that's thinner than a pixel shows only as dots.** The box 10,40,10.001,40.9 is a corridor
   100 km long and 85 m wide. All twelve pictures have no pixel inside, and the sheet's close-ups
   show just a speck at each end.
9. **A second `--within` replaces the first, with no warning,** though `--only` and `--except` add up.
   With `--within 30,40,60,70 --within 100,40,120,70`, examples/russia.txt is ranked for the second
   box alone.
10. **A spike with no width moves the centers,** as NOTES.md allows. Give the box 0,40,2,50 a spike
    along 45°N to 100°W, and the conformal conic is centered on 49.00°W, far from any land.
11. **A run that fails leaves two regions' pictures in one folder.** If mercator.ppm can't be
    replaced, the exit code is 3, the other eleven pictures can be the new region's, and ranking.svg
    is still the old one's.
