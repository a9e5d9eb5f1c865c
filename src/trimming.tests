import ./globe { Longitude, Place }
import ./helpers { GridPolygon, GridRing, box, place, region_from }
import ./outlines
import ./samples

fn coasts_of(text: Str) -> List<List<Place>> {
  remains(outlines.parse(text)).coasts.map(it => it.corners)
}

test "an island that a hole cuts from an outline has one coast, in the outline's order" {
  trimmed = "outline\n20 0\n0 20\n0 0\n" + "hole\n-5 10\n25 10\n0 40\n"
  islet = box(50.0, 51.0, 0.0, 3.0)
  expect coasts_of(trimmed + islet) == coasts_of("outline\n20 0\n10 10\n0 10\n0 0\n" + islet)
}

test "a hole that's a copy of its outline leaves nothing, not even a spike" {
  corners = "0 0\n0 9\n0 20\n0 9\n9 9\n"
  expect remains(outlines.parse("outline\n{corners}hole\n{corners}"))
    == Remains { rings: [], coasts: [] }
}

// Returns an outline with holes all over its edges, which leave land from 3° to 6° each way.
fn framed_island() -> Text {
  frame = [
    (-1.0, 3.0, -1.0, 11.0),
    (6.0, 11.0, -1.0, 11.0),
    (0.0, 9.0, -1.0, 3.0),
    (0.0, 9.0, 6.0, 11.0),
  ]
  holes = frame.map(((south, north, west, east)) => box(south, north, west, east, "hole"))
  box(0.0, 10.0, 0.0, 10.0) + holes.join("")
}

test "land that holes leave in the middle of an outline remains, though none of its edge does" {
  [coast] = coasts_of(framed_island()) else panic("it isn't one island")
  expect coast.has(place(3.0, 3.0)) and coast.has(place(6.0, 6.0))
  expect coast.all(it => [it.latitude, it.longitude].all(angle => 3_000_000 <= angle <= 6_000_000))
}

test "overlapping polygons that their own holes erase leave nothing" {
  rings = outlines.parse((box(0.0, 9.0, 0.0, 9.0) + box(-1.0, 10.0, -1.0, 10.0, "hole")).repeat(2))
  expect remains(List.filled_by(4, at => Ring { ..rings[at], polygon: at / 2 }))
    == Remains { rings: [], coasts: [] }
}

test "a polygon is kept, with all its rings, just when it has some area by itself" (
  polygons: List<GridPolygon>,
  turn: Longitude,
) {
  set_time_limit(120s)
  rings = helpers.polygon_rings(polygons, turn)
  expect with_land(rings)
    == rings.chunks_by(ring => ring.polygon).filter(has_area).flat_map(it => copy it)
}

test "a typed outline is kept just when the later holes leave it some area, and so is every hole" (
  first: GridRing,
  rest: List<GridRing>,
  turn: Longitude,
) {
  set_time_limit(120s)
  rings = helpers.rings_of(first, rest.first_items(4), turn)
  expect with_land(rings)
    == List
      .filled_by(rings.size, at => at)
      .filter(
        at => rings[at].is_hole or has_area([rings[at]] + rings[at..].filter(it => it.is_hole))
      )
      .map(at => rings[at])
}

fn has_area(rings: [Ring]) -> Bool { not samples.of(region_from(rings)).is_empty() }

test "land is kept if it's too thin to measure, or is far from its outline's edges" {
  rings = outlines.parse(
    each("outline\n0 0\n3.2 32\n0.000001 0\n", framed_island(), box(-90.0, 90.0, -180.0, 180.0))
  )
  expect with_land(rings) == rings
}

test "an outline that has collapsed to a point is quick to leave out, however many corners it had" {
  expect with_land([Ring { corners: List.filled(200_000, place(-44.0, -176.0)) }]).is_empty()
}
