# Notes

## Open questions about the spec
- **How much more does "matters more" mean?** Nine to one, on the squared errors. At four to one, a
  map that keeps neither area nor shape beats the equal-area one for a round region.
- **How does an outline run between two corners?** Straight in latitude and longitude, the short way
  round, so that a border along a parallel takes two corners. It isn't a great circle.
- **What if a region goes right round the globe or a pole?** Some projections then have to cut it.
  They are still scored and drawn, but are marked, and rank below every map that keeps it whole.

## Rules that must always hold
1. A place counts in my score by its true area on the globe, and only once.
2. A region that crosses the date line stays one region, with no stripe across its map.
3. Each pixel is counted as exactly one of inside, outside or off the globe.
4. A pixel shows the place that the projection really puts there, tinted by the real stretching.
5. The map that's picked is the fairest of those tried, and never cuts my region if another doesn't.
6. A mistake in my outlines is reported with its line, and never guessed at.
