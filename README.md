# How Much Maps Exaggerate

Every flat map stretches something, so an atlas editor has to choose how to flatten each region.
This command, `fairmap`, helps her choose. Give it a region's outlines, and say whether area or
shape matters more. It tries twelve projections around many centers, ranks them for that region,
and draws each as a checkered map, tinted by how much it stretches.

## Ranking a region
Run these from the project's folder. The first builds the program as `tmp/main`, and the second
ranks the maps of Russia for an editor who cares most about area.

    stet build
    tmp/main examples/russia.txt --favor area

It prints a ranking that begins like this, and ends by naming the fairest map:

     #  Projection                        Score       Area      Shape  Center
     1  Albers equal-area conic          0.571%         0%      1.82%  62.81°N 109.10°E, parallels 55.87°N 69.76°N
     2  Lambert azimuthal equal-area      1.21%         0%      3.89%  67.49°N 94.26°E

- **Area** is how far the scale of areas typically is from the region's mean.
- **Shape** is how much longer than wide a small circle is typically drawn.
- **Score** blends the two, with more weight on the one that you favor. Lower is fairer.
- **Center** is what you need to set up the same map elsewhere.

A map is *whole* if it shows the region in one piece. One that has to split the region is marked
"cuts the region", and ranks below the whole ones. One that can't show all of it gets no score, and
comes last.

Open `maps/ranking.svg` to see all the maps side by side, with a legend. The same folder gets a PPM
picture of each map, and the printout counts its pixels as inside the region, outside it or off the
globe. `-o` names another folder, `--width` sets the PPMs' width in pixels, and `--globe` makes them
show the whole globe.

    tmp/main examples/fiji.txt --favor shape --globe --width 1200 -o maps/fiji

The exit code is 2 for bad input, and 3 if output can't be written.

## Writing an outline
To rank a region of your own, type its corners into a text file. A line that says `outline` begins a
piece of land, and one that says `hole` begins a part to erase, such as a lake. Both are called
*rings*, and may have a name. Each line after that is a corner, which is a latitude and then a
longitude in degrees, with south and west negative. A `#` begins a comment. This is
examples/island.txt:

    # Across the date line, with a lake in it.
    outline Big island
    -10  175
    -10 -175
    -20 -175
    -20  175
    hole
    -14  179
    -14 -179
    -16  180

Rank it in the same way:

    tmp/main examples/island.txt --favor shape

The last corner joins the first. Edges are straight in latitude and longitude and go the short way
round, so one that spans 180° or more needs a corner along the way. Where rings overlap, the later
one decides, so a hole can trim an outline, and may stick out beyond it. A mistake is reported with
its line.

## Using a GeoJSON file
You can give a GeoJSON file in place of typed outlines, and choose some of its features. This takes
France from a small sample, and uses a box to leave out its land overseas:

    tmp/main examples/world.geojson --only NAME=France --within -10,35,30,60 --favor area

`--only KEY=VALUE` takes the features with that property, and `--except KEY=VALUE` leaves them out.
Each may be repeated. A feature is chosen if it matches any `--only`, or there's none, and matches
no `--except`. Text matches exactly, and a number or a boolean as the file writes it. One that
matches no feature is refused, with a list of what it might have been. The whole file has to be
JSON, but only the chosen features have their geometry checked.

## Trimming to a box
`--within WEST,SOUTH,EAST,NORTH` erases all land outside that box, as a hole would, in either kind
of file. The box runs east from WEST to EAST, so `170,-25,-170,-10` crosses the date line, and -180
to 180 keeps every longitude. A second `--within` is refused.

## Round numbers
`--round STEP` gives every map a center and parallels that an atlas would print. STEP is in degrees,
and is `0.5`, `1`, `5` or `10`, written just so. A second `--round` is refused.

    tmp/main examples/russia.txt --favor area --round 1

The ranking now begins:

     #  Projection                        Score       Area      Shape  Center
     1  Albers equal-area conic          0.571%         0%      1.82%  63.00°N 109.00°E, parallels 56.00°N 70.00°N
     2  Lambert azimuthal equal-area      1.21%         0%      3.89%  67.00°N 94.00°E

The scores, the ranking, the pictures, the pixel counts and the sheet are those of the rounded maps,
so the winner can change.

## The finer rules
You can skip these until a region or an answer surprises you.

### Which land counts
Only the land that remains after the holes, however thin, decides whether a map cuts the region,
whether it can show it, and where it's centered. An outline that covers no land, such as an islet
that has collapsed to a point or a line, is checked for mistakes and then left out. So is a GeoJSON
polygon that covers none.

### Typed rings
A name that's just two numbers, as in `outline 0 0`, is refused as a misplaced corner.

A ring that goes round the globe holds the pole on its smaller side, unless it's closed by going to
a pole and back along one meridian, when it holds that pole.

An edge between two numbers for one meridian, such as 180 and -180 or 0 and 360, could have no
length or go the whole way round, so it's refused. Add corners along the way, or write both
longitudes alike. If either end is at a pole, it's accepted and spans no longitude.

### GeoJSON
A file that begins with `{`, after any white space or byte order mark, is read as GeoJSON: a
FeatureCollection, a Feature or a bare geometry. Polygons and MultiPolygons are land, also within a
GeometryCollection. Points, lines, null geometries and unknown members are passed over.

A position is a longitude from -360 to 360 and then a latitude, both rounded to a millionth of a
degree. A ring has four positions or more, ends on its first, and holds what it encloses on a flat
chart of longitude and latitude, even the whole globe. A polygon's first ring is its outline and the
rest are its holes, whichever way they wind. A hole erases only its own polygon, and overlaps count
once. A mistake is reported with its line and column.

**An edge whose longitudes are 180 or more apart is refused,** unless both ends are at one pole. The
standard takes an edge from 170 to -170 the long way round, but many files mean the short way. For
the long way, add positions along it. For the short way, write 190 for -170, or split the polygon at
the date line. The file has to be under 1 GiB, with GeometryCollections nested under 4,900 deep.

### Scores
Area and Shape are each a root mean square of logarithms, weighted by true area on the globe. Score
blends their squares, nine to one. Each is printed as a percentage with three digits, but is rounded
to seven decimals at most.

### Meridians, poles and the equator
Every meridian scores alike for Albers, the conformal conic, Mercator, the cylindrical equal-area
and the equirectangular, and for the four azimuthal maps when their center is exactly at a pole.
Those maps are centered halfway along the narrowest range of longitudes that holds all the land that
remains, or on 0° if the land goes right round the globe.

With `--round` or without, a map at a pole or on the equator is judged as it's printed:
- A cone's parallel that prints as 90.00° is exactly at the pole. The conformal conic then has the
  polar stereographic's score.
- Mercator, the cylindrical equal-area and the equirectangular have no width at 90.00°, so there
  they can't show the region.
- A conformal conic at 0.00° is Mercator's map, and can't show land that reaches either pole.

### Rounding
The center's latitude and longitude go to the nearest multiple of STEP, and exactly halfway goes
north or east. A map that belongs on the middle meridian takes that meridian, rounded, and so does
an azimuthal map that's rounded onto a pole. A cone's parallels stay either side of its center, and
stop at a pole. Their distance from it goes to the nearest multiple too, with halfway going up.

If rounding makes a map cut the region, or leaves it unable to show all of it, the map is marked so
and ranks below the whole ones. It still takes the nearest multiple, even if no whole map is left. A
finer step may avoid that.

## Limits
The pick and its scores have these limits:
- The search for a center is local. For scattered land it can miss a much fairer map, and a region
  and its mirror image from east to west can get different picks.
- Stretching within an island that's under about a 100th of the region's width or height is partly
  missed. If most of the land is such islands, as for a small land with a far-off islet, the scores
  can be too low, and the pick can be wrong.
- A spike with no width, on an outline that has land, counts toward the region's reach. A long one
  can move the centers far from any land.

The centers have these:
- `--round` can cut every map where an unrounded one was whole. The printout then says only that no
  map keeps the region whole, and not that a finer step might.
- Without `--round`, a center is printed to two decimals, but is judged to six. A whole map that's
  set up at just its printed center can have its seam cut a sliver off the land.
- An azimuthal map whose center is only very near a pole prints as 90.00°, but keeps its own
  meridian, and not the middle one.
- A conformal conic with a parallel at a pole is still marked as cut if land crosses the meridian
  opposite its center, though its picture has no gap there.

The pictures have these:
- A map that keeps shapes goes on forever, so its globe stops at about five times the true scale.
  `--globe` can then leave land out of a map that's called whole, such as Mercator's far north.
- An islet that's smaller than a pixel is inked as a speck, but one at a map's very edge can be left
  out, even if the map is called whole.
- Land that's thinner than a pixel has no pixels inside, and shows only as specks at its corners and
  about a degree apart.
- A run that fails while it's saving can leave some of its pictures in the folder, beside an earlier
  run's pictures and sheet.

Large files take longer. A coast of a million corners takes about 15 seconds. A world of half a
million takes about 10, typed or as GeoJSON. A border of 100,000 corners along one meridian takes
about 4, with a lake or a box too, and a raster's 10,000 rows about 8. Thousands of outlines or long
slanting edges that all lie over one place are slower: 2,000 such outlines take about 25. `--width
8000` takes 90 seconds and 2 GB.

## What's proved, and what's tested
A rule that's *proved* has been checked by Stet's prover for every input. One that's *only tested*
has been tried on chosen and generated cases. In short, the counting of pixels, the order of the
ranking and the rounding of centers are proved, while the projections' formulas and the scores are
only tested.

Each proved rule takes the results of these jobs as given, and they're only tested:
- The program reads its options, and prints and saves its answers.
- It works out each map's score.
- It finds the region's *span*, which is the narrowest range of longitudes that holds its land, and
  the middle of that.
- It knows which maps have a *seam*, a meridian along which they're cut open, and whether a region
  is whole on a map that has none.

These rules are proved of the pictures and the outlines:
- Each pixel is counted exactly once, as inside, outside or off the globe, and a picture's counts
  add up to its pixels and are its own map's. A pixel is off the globe just when the projection
  finds no place for it, and inside just when the region holds that place. Finding the place, and
  whether the region holds it, are only tested.
- An edge joins its corners the short way round, and where it crosses a meridian doesn't depend on
  where the date line is.
- If a map with a seam is ranked as whole, no edge of an outline that covers land crosses that
  seam. With holes or a box, no coast that was found for the remaining land does. Finding those
  outlines and coasts is only tested, as is that the picture then has no tear.

These are proved of the ranking:
- It has each projection once, judged at the center that it names. Whole maps come first, then cut
  ones, then those that can't show the region. Within each group, lower scores come first.
- The search tries at most 30,000 centers for each projection. Without `--round`, no map that it
  tried beats the pick. One that it didn't try may.
- The pick is ranked as whole unless the span goes right round the globe. With `--round`, that's
  proved only if a seam on some multiple of the step would miss the span.
- Without `--round`, where every meridian scores alike, the map is centered on the middle of the
  span. Moving it there keeps its latitude and parallels, never makes it less fair, and moves no
  other map. Which maps score alike is only tested.
- With `--round`, each map's center, and its parallels' distance from that, go to the nearest
  multiple of the step, with halfway going north, east or up. Where every meridian scores alike for
  the rounded map, it takes the multiple that's nearest to the middle of the span. Placing the
  parallels at that distance is only tested.

These are proved of reading your file:
- Every ring that's accepted has three corners or more. A typed one has no edge of exactly 180° of
  longitude. One from GeoJSON has no edge of 180° or more, except along a pole. That good rings are
  accepted is only tested.
- A feature is chosen just when `--only` and `--except` say so, and no other feature's geometry is
  read. Reading the properties, and keeping every chosen feature's land, are only tested.
- The check for an `--only` or an `--except` that matches no feature finds every one, and no other.
  That each run makes this check is only tested.
- For measuring areas and finding coasts, a place is land just when it's in an outline, and in no
  hole that erases that outline. Finding the rings that it's in, and which outlines each hole may
  erase, are only tested. So is that the pixels agree.

The rest is only tested:
- The projections and their stretching are compared with textbook examples, round trips and
  measurements.
- Tests check which places a region holds, how a ring is closed at a pole, and whether a map can
  show the region.
- What remains once holes have erased land is compared with plain models and with the same land
  drawn directly, and is tried on slivers down to a millionth of a degree. An outline and the hole
  that erases it change nothing, and trimmed land has the direct drawing's remarks, with scores
  within 1%.
- A polygon or an outline with no land has no say. Tests collapse islets in six ways, and compare
  the region with that of the file without them.
- A region from GeoJSON is the land that some chosen polygon covers within the box, in any order.
  Rings on the flat chart, polygons with holes, and boxes are each compared with a plain model. A
  world of half a million corners gives the same printout and files as it does typed.
- The weighting by true area is compared with exact areas, including 10,000 islets and a comb of
  5,000 capes. Where very many corners share their meridians with many edges, the area is an
  estimate, which is within 10% on the rows of thin islands tested.
- The scores come from a few thousand samples. They're within 0.1% of exact or far finer integrals
  on the regions tested, which include cones, cylinders, Bonne and Mollweide up to a pole.
- The search for a center is compared with a grid of centers and with the textbooks' advice.
- A map at a pole or on the equator is judged as it's printed. Tests try either side of where the
  printed latitude changes.
- On one region, each pixel of all twelve maps is compared with a plain model, at both zooms and for
  both choices of `--favor`. The model shares the projections, frames and palette.
- Tests check that each file, printed row and card on the sheet belongs to the map that it names.
- They check the numbers that are read from the outlines, which edges are refused as a whole turn,
  and the line and column that are given for a mistake.
- They check that a second box or step, or a corner that's written as a name, is refused.

The program isn't proved never to panic, and the proofs cover only the runs that finish. Indexes and
whole-number arithmetic that the compiler couldn't prove safe are checked at run time.

To check it all yourself, run `stet prove --thorough` and then `stet test --thorough --scripts`.
Each module's tests are beside it in src/, and the scripts in test/ try the built program. To test
another whole printout, add a file to test/printouts/.
