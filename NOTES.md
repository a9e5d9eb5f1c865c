# Notes

## Open questions about the spec
- **How much more does "matters more" mean?** Nine to one, on the squared errors. At four to one, a
  map that keeps neither area nor shape beats the equal-area one for a round region.
- **How does an outline run between two corners?** Straight in latitude and longitude, the short way
  round, so that a border along a parallel takes two corners. It isn't a great circle.
- **What if a region goes right round the globe or a pole?** Some projections then have to cut it.
  They are still scored and drawn, but are marked, and rank below every map that keeps it whole.
- **Should a map be free to cut through land that a hole has erased?** It isn't, which is safe from
  stripes but can cost the best map. A belt from 30°N to 50°N that's trimmed to 100° by a hole gets
  a map that scores 1.61%, where the same region drawn directly gets 0.288%.
- **Should the search look all over the globe?** It starts within the region and walks from there.
  A grid of the whole globe beat the pick for one of 16 random sets of islets (1.98% against 3.55%),
  and for none of 13 sketches of real regions. It would take several times as long.
- **Should transverse Mercator go beyond a hemisphere?** It could, but it might then draw a region's
  islands at opposite ends. The search stalls at that limit for the United States with Guam, at
  6.36% where another center gives 5.81%, though neither would win.
- **Do scores of a hundredth of a percent matter?** Each of a few tiny, far-flung islets may be one
  sample, so two 5 km islets can score 0% on a map that really scores 0.006%.

## Rules that must always hold
1. A place counts in my score by its true area on the globe, and only once.
2. A region that crosses the date line stays one region, with no stripe across its map.
3. Each pixel is counted as exactly one of inside, outside or off the globe.
4. A pixel shows the place that the projection really puts there, tinted by the real stretching.
5. The map that's picked is the fairest of those tried, and never cuts my region if another doesn't.
6. A mistake in my outlines is reported with its line, and never guessed at. So is an edge that
   could be read two ways.

## Other rules
- The globe is a sphere of radius 6,371 km, and corners are rounded to a millionth of a degree.
- A longitude may be from -360 to 360. One comma may separate a corner's numbers, and any other is
  a mistake.
- A corner at a pole keeps its longitude, so a wedge whose sides are meridians has two corners there.
  It needs none between them however wide it is, unless it's exactly 180° or has most of the globe.
- A ring that crosses itself holds what it goes round an odd number of times. One that halves the
  globe exactly holds the north pole, unless it's closed through the south one.
- An edge of exactly 180° of longitude is refused. So are outlines that together enclose no area,
  which is the one mistake that has no line.
- A thin or scattered region's best center may be far outside it.
- North is up at every map's center. There are no tilted cylinders or cones.
- A center's latitude is the standard parallel of Bonne and of the cylinders. A cone's two parallels
  are either side of it, by the standard deviation of the region's latitudes. For Mollweide and
  transverse Mercator it changes nothing, and is the region's mean latitude where that fits.
- A map with a seam also counts as cut if the seam passes between the region's islands, unless it's
  in the widest gap between them. An azimuthal map is cut if the region comes within 1° of the point
  opposite its center.
- Orthographic and transverse Mercator maps can't show a region that goes beyond a hemisphere, and
  no map can show one that reaches where it's infinite. These get no score, and a picture of the
  globe in place of a close-up. Transverse Mercator can show a gore from pole to pole.
- Whether a map fits is judged by the outlines, even where a later hole has erased part of one.
  A hole's rim counts too, where the region touches it. Scores and pictures ignore what's erased.
- Scores that agree to a billionth are a tie, which goes to azimuthal maps, then cones, then the rest.
- The close-ups share one tint scale, which is fitted to the winner. The globes share a fixed one.
- A pixel is counted by the place at its middle. An islet that no middle falls in is still inked.
- A run replaces the same 13 files in its folder, one at a time, but never its own outlines.
