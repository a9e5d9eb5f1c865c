# Notes

## Rules that must always hold
1. A place counts in my score by its true area on the globe, and only once.
2. A region that crosses the date line stays one region, and a map that's called whole has no stripe
   across any land that remains, however thin.
3. Each pixel is counted as exactly one of inside, outside or off the globe.
4. A pixel shows the place that the projection really puts there, tinted by the real stretching.
5. The map that's picked is the fairest of those tried, and never cuts my region if another doesn't.
   With `--round`, those are the twelve rounded maps.
6. What I give is never guessed at. A mistake, an edge that could be read two ways, a corner that's
   written as a name, and a second box or step are all refused. One in my outlines is reported with
   its line, and in GeoJSON its column.
7. Land that I've erased has no say, and nor has a polygon or an outline that covers no land.
8. From GeoJSON, my region is exactly the land that some chosen polygon covers within the box,
   whatever the file's order. A feature that I didn't choose has no say.
9. Where every meridian scores alike, my map is centered on the middle one of the land that remains.
   README.md lists those maps. With `--round`, that meridian is rounded too.
10. The center and the parallels that are printed are those of the map that's scored and drawn, even
    at a pole or on the equator.
11. With `--round`, each map's center, and its parallels' distance from that, are the nearest
    multiples of my step. Halfway goes north, east or up.

## Other rules

### Options and files
- An option that takes one value, other than `--within` and `--round`, keeps its last if it's
  repeated.
- A run replaces the same 13 files in its folder, one at a time, but never its own outlines.

### Outlines
- The globe is a sphere of radius 6,371 km.
- A typed corner is rounded to a millionth of a degree. Whether an edge is a whole turn, and whether
  it ends at a pole, are judged that finely.
- A typed longitude may be from -360 to 360. One comma may separate a corner's numbers, and any
  other is a mistake.
- A name of two numbers is refused even if they'd be off the globe, as in `outline 1990 2000`.
- A typed corner at a pole keeps its longitude, so a wedge whose sides are meridians has two corners
  there. It needs none between them however wide it is, unless it's exactly 180° or has most of the
  globe.
- A ring that crosses itself holds what it goes round an odd number of times. A typed one that
  halves the globe exactly holds the north pole, unless it's closed through the south one.

### Which land counts
- Outlines that together enclose no area are refused with no line, and so is a choice or a box that
  leaves no land. If all the land is about a millionth of a degree thin, it may be refused as having
  no area.
- Whether an outline covers land is judged after its corners are rounded. One that has only nearly
  collapsed to a line is a sliver, which counts. So does one whose land another outline covers too,
  and so does the sliver that a hole may leave if its corner is only nearly on a slanting edge.
- A spike or a bridge with no width stops counting if a later hole that erases some land reaches its
  outline's edge anywhere, or if the outline leaves the box. Then only the outline's land counts.

### Centers and scores
- The search starts within the region and walks from there. A thin or scattered region's best center
  may be far outside it. Its scores can then depend on which corner is written first.
- Transverse Mercator keeps its own meridian even at a pole.
- If two ranges of longitude are equally the narrowest, the middle is that of the one whose west end
  comes first going east from 180°.
- North is up at every map's center. There are no tilted cylinders or cones.
- A center's latitude is the standard parallel of Bonne and of the cylinders. A cone's two parallels
  are either side of it, by the standard deviation of the region's latitudes. For Mollweide and
  transverse Mercator it changes nothing, and is the region's mean latitude where that fits.
- A conformal conic with a parallel at a pole is true along its other parallel.
- `--round` rounds the map that the search found, and doesn't look for a fairer round one. It goes by
  millionths of a degree, so 42.499°, which prints as 42.50°, becomes 42° with a step of 1.
- A map with a seam also counts as cut if the seam passes between the region's islands, unless it's
  in the widest gap between them. An azimuthal map is cut if the region comes within 1° of the point
  opposite its center. A cut map is still scored and drawn.
- Orthographic and transverse Mercator maps can't show a region that goes beyond a hemisphere, and
  no map can show one that reaches where it's infinite. These get no score, and a picture of the
  globe in place of a close-up. Transverse Mercator can also show a gore from pole to pole, and its
  search may stall at the hemisphere's limit.
- Each of a few tiny, far-flung islets may be one sample, so two 5 km islets can score 0% on a map
  that really scores 0.006%.
- Scores that agree to a billionth are a tie, which goes to azimuthal maps, then cones, then the
  rest. But a cone on the equator is worked out as very slightly conic, so it may rank just before
  or just after the cylinder that's the same map.

### Pictures
- The close-ups share one tint scale, which is fitted to the winner. The globes share a fixed one.
- The close-ups share one size of square, which is fitted to the winner before any move to the
  middle meridian, so that the move changes no other map's picture. With `--round`, that's the
  winner among the rounded maps, with its center and parallels rounded.
- A pixel is counted by the place at its middle. An islet that no middle falls in is still inked,
  unless its pixel is off the globe or beyond the frame.
- A cylinder at a pole is drawn as if it were at least 0.001° short of it.

### GeoJSON and the box
- Whether a ring ends on its first position is judged after rounding, and 180 isn't -180 there. An
  edge's span is judged to a millionth of a degree, and so is that between its rounded ends.
- A ring that's more than 360° wide on the flat chart holds its overlap with itself once. A hole
  erases its polygon on the globe, even if one is written at 190 and the other at -170. A ring that
  overlaps itself so is cut in two along a meridian, which may leave a bridge with no width there.
- A polygon with no rings is passed over. In a chosen feature, these are mistakes: a missing or
  unknown `type`, a missing `geometry`, anything but numbers in a position, and a member that's
  needed and is given twice. Points and lines aren't checked.
- A bare geometry has no properties, and nor has a feature whose `properties` isn't an object. A
  null, a list or an object matches no value. A property that's given twice matches either value.
- Each `--only` and each `--except` has to match some feature of the file, chosen or not. The values
  or keys in that message are listed once each, in the file's order.
- A byte order mark at the start of the file takes up no column.
- The box's ranges are judged as written, and its width and height after rounding to a millionth of
  a degree. From 180 to -180 it has no width.
