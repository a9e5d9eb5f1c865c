import ./geojson
import ./globe { Longitude, Place, degree }
import ./helpers { GridBounds, GridPolygon, GridRing, box, kind_of, place, region_from, typed }
import ./outlines
import ./samples
import ./span { Span }
import ./survey { Survey }

fn coasts_of(text: Str) -> List<List<Place>> {
  remains(outlines.parse(text)).coasts.map(it => it.corners)
}

test "an island that a hole cuts from an outline has one coast, in the outline's order" {
  trimmed = "outline\n20 0\n0 20\n0 0\n" + "hole\n-5 10\n25 10\n0 40\n"
  islet = box(50.0, 51.0, 0.0, 3.0)
  expect coasts_of(trimmed + islet) == coasts_of("outline\n20 0\n10 10\n0 10\n0 0\n" + islet)
}

test "a hole that's a copy of its outline leaves nothing, not even a spike" {
  corners = "0 0\n0 9\n0 20\n0 9\n9 9\n"
  expect remains(outlines.parse("outline\n{corners}hole\n{corners}"))
    == Remains { rings: [], coasts: [] }
}

// Returns an outline with holes all over its edges, which leave land from 3° to 6° each way.
fn framed_island() -> Text {
  frame = [
    (-1.0, 3.0, -1.0, 11.0),
    (6.0, 11.0, -1.0, 11.0),
    (0.0, 9.0, -1.0, 3.0),
    (0.0, 9.0, 6.0, 11.0),
  ]
  holes = frame.map(((south, north, west, east)) => box(south, north, west, east, "hole"))
  box(0.0, 10.0, 0.0, 10.0) + holes.join("")
}

test "land that holes leave in the middle of an outline remains, though none of its edge does" {
  [coast] = coasts_of(framed_island()) else panic("it isn't one island")
  expect coast.has(place(3.0, 3.0)) and coast.has(place(6.0, 6.0))
  expect coast.all(it => [it.latitude, it.longitude].all(angle => 3_000_000 <= angle <= 6_000_000))
}

test "overlapping polygons that their own holes erase leave nothing" {
  rings = outlines.parse((box(0.0, 9.0, 0.0, 9.0) + box(-1.0, 10.0, -1.0, 10.0, "hole")).repeat(2))
  expect remains(List.filled_by(4, at => Ring { ..rings[at], polygon: at / 2 }))
    == Remains { rings: [], coasts: [] }
}

test "a polygon is kept, with all its rings, just when it has some area by itself" (
  polygons: List<GridPolygon>,
  turn: Longitude,
) {
  set_time_limit(120s)
  rings = helpers.polygon_rings(polygons, turn)
  expect with_land(rings)
    == rings.chunks_by(ring => ring.polygon).filter(has_area).flat_map(it => copy it)
}

test "a typed outline is kept just when the later holes leave it some area, and so is every hole" (
  first: GridRing,
  rest: List<GridRing>,
  turn: Longitude,
) {
  set_time_limit(120s)
  rings = helpers.rings_of(first, rest.first_items(4), turn)
  expect with_land(rings)
    == List
      .filled_by(rings.size, at => at)
      .filter(
        at => rings[at].is_hole or has_area([rings[at]] + rings[at..].filter(it => it.is_hole))
      )
      .map(at => rings[at])
}

fn has_area(rings: [Ring]) -> Bool { not samples.of(region_from(rings)).is_empty() }

test "land is kept if it's too thin to measure, or is far from its outline's edges" {
  rings = outlines.parse(
    each("outline\n0 0\n3.2 32\n0.000001 0\n", framed_island(), box(-90.0, 90.0, -180.0, 180.0))
  )
  expect with_land(rings) == rings
}

test "an outline that has collapsed to a point is quick to leave out, however many corners it had" {
  expect with_land([Ring { corners: List.filled(200_000, place(-44.0, -176.0)) }]).is_empty()
}

// A ring as it's written: whether it's a hole, and each corner's latitude and longitude in degrees.
data Written { is_hole: Bool = false, corners: List<(Int, Int)> }

// The corners are within 168° east of `west`.
fn written(ring: GridRing, west: Int, is_hole: Bool = false) -> Written {
  corners = ring.first_three + ring.rest.first_items(3)
  Written { is_hole, corners: corners.map(it => (it.row * 15, west + it.column * 12)) }
}

fn as_typed(polygons: [List<Written>]) -> Text {
  polygons.flatten()
    .map(ring => typed(ring.corners.map(it => (F64(it.0), F64(it.1))), kind_of(ring.is_hole)))
    .join("")
}

fn as_geojson(polygons: [List<Written>]) -> Text {
  lists = polygons.map(
    polygon => polygon
      .map(ring => {
        (ring.corners + [ring.corners[0]])
          .map(((latitude, longitude)) => "[{longitude},{latitude}]")
          .join(",")
      })
      .join("],[")
  )
  `{"type":"MultiPolygon","coordinates":[[[` + lists.join("]],[[") + "]]]}"
}

type Collapse = to_point | to_line | there_and_back | twice_round | to_pole | erased

// Returns a polygon that covers no land.
fn collapsed(ring: Written, how: Collapse) -> List<Written> {
  corners = ring.corners
  (latitude, longitude) = corners[0]
  match how {
    :to_point => [Written { corners: corners.map(_ => corners[0]) }]
    :to_line => [
      Written { corners: corners.map(it => (latitude / 3 + (it.1 - longitude) / 3, it.1)) },
    ]
    :there_and_back => [Written { corners: corners + corners.reversed() }]
    :twice_round => [Written { corners: corners + corners }]
    :to_pole => [Written { corners: corners.map(it => (90, it.1)) }]
    :erased => [ring, Written { ..ring, is_hole: true }]
  }
}

// Returns all that the ranking and the pictures are worked out from, or none if there's no land.
fn surveyed(text: Str, within: Bounds?) -> Survey? {
  rings = if geojson.is_geojson(text) { geojson.parse(text) } else { outlines.parse(text) }
  survey.of(land_of(rings, within))
}

test "a file is surveyed just as it would be without a polygon or an outline that covers no land" (
  first: GridPolygon,
  rest: List<GridPolygon>,
  islet: (GridRing, Collapse, Bool),
  position: u8,
  grid: GridBounds?,
) {
  set_time_limit(120s)
  land = ([first] + rest.first_items(2)).map(polygon => {
    [written(polygon.outline, 100)] + polygon.holes.first_items(1).map(it => written(it, 100, true))
  })

  (shape, how, is_far) = islet
  landless = collapsed(written(shape, if is_far { -80 } else { 100 }), how)

  // The box's grid is turned to the land's middle, so that its sides often run along the edges.
  within = if grid is some(it) { it.bounds(turn: 184 * degree) } else { none }
  at = position % (land.size + 1)
  with_it = land[..at] + [copy landless] + land[at..]
  expect surveyed(as_geojson(with_it), within) == surveyed(as_geojson(land), within)

  // A typed hole isn't part of its outline, so it stays.
  holes = if at == 0 { copy landless[..0] } else { copy landless[1..] }
  without = land[..at] + [holes] + land[at..]
  expect surveyed(as_typed(with_it), within) == surveyed(as_typed(without), within)
  expect surveyed(each(as_typed([landless]), as_geojson([landless])), within) is none
}

test "a spike on an outline that has land still counts, even if another covers that land" {
  spiked = "outline\n40 0\n40 2\n45 2\n45 100\n45 2\n50 2\n"
  found = surveyed(spiked + each("", box(30.0, 60.0, 0.0, 9.0)), none)
  expect found?.region.span == Span { west: 0, width: 100 * degree }
}
