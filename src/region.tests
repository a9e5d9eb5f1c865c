import ./globe { degree }
import ./helpers {
  Block, GridPolygon, GridRing, box, cap, kind_of, place, region_from, region_of, region_within,
  rings_of,
}
import ./outlines

test "a region across the date line holds what's near it, and nothing round the back" {
  region = region_of("outline\n-10 170\n-10 -170\n10 -170\n10 170")
  expect region.span == Span { west: 170 * degree, width: 20 * degree }
  for longitude in -180..180 {
    expect region.contains(place(0.0, F64(longitude))) == (longitude >= 170 or longitude < -170)
  }

  expect not region.contains(place(each(-11.0, 11.0), 180.0))
}

test "a ring round the globe holds its smaller side, whichever way it runs" {
  latitude = each(-60.0, -1.0, 1.0, 60.0)
  region = region_of(each(cap(latitude), "outline\n{latitude} 0\n{latitude} -120\n{latitude} 120"))
  expect region.span.circles_globe()
  expect region.contains(place(90.0, 7.0)) == (latitude > 0.0)
  expect region.contains(place(-90.0, 7.0)) == (latitude < 0.0)
  expect not region.contains(place(0.0, 7.0))
}

test "Antarctica may be closed through the pole, as many data sets have it" {
  region = region_of("outline\n-70 -180\n-70 -60\n-70 60\n-70 180\n-90 180\n-90 -180")
  expect region.runs_along(each(0, -180 * degree))
    == [Run { south: -90 * degree, north: -70 * degree }]
}

test "the southern hemisphere may be closed through the south pole" {
  region = region_of("outline\n0 -180\n0 -60\n0 60\n0 180\n-90 180\n-90 -180")
  expect region.runs_along(0) == [Run { south: -90 * degree, north: 0 }]
}

// In degrees.
type CoastLatitude = Int where -89 <= it <= 89

// Returns an outline along a coast whose corners are 24 degrees apart, going east from `west`. Each
// end of the coast is joined to a corner at the pole.
fn closed_through(pole: Latitude, coast: [Int], west: Longitude, is_reversed: Bool) -> Text {
  corners = List.filled_by(coast.size, at => (coast[at] * degree, west + at * 24 * degree))
    + [coast.size - 1, 0].map(at => (Int(pole), west + at * 24 * degree))
  helpers.typed_angles(if is_reversed { corners.reversed() } else { corners })
}

fn run_between(one: Latitude, other: Latitude) -> Run {
  Run { south: min(one, other), north: max(one, other) }
}

test "a coast round the globe that's closed through a pole holds that pole's side, however large" (
  coast: [CoastLatitude; 16],
  west: Longitude,
  is_reversed: Bool,
) {
  pole = each(-90, 90) * degree
  region = region_of(closed_through(pole, coast.map(it => Int(it)), west, is_reversed))
  for at in 0..15 {
    expect region.runs_along(globe.meridian(west + at * 24 * degree))
      == [run_between(pole, coast[at] * degree)]
  }
}

type FromEquator = Int where 0 <= it <= 89
type CoastSize = Int where 2 <= it <= 15

test "a polar wedge of any width holds and spans just its own longitudes" (
  from_equator: [FromEquator; 15],
  size: CoastSize,
  west: Longitude,
  is_reversed: Bool,
) {
  side = each(-1, 1)
  (pole, coast) = (side * quarter_turn, from_equator[..size].map(it => side * it))
  region = region_of(closed_through(pole, coast, west, is_reversed))
  expect region.span == Span { west, width: (size - 1) * 24 * degree }
  for at in 0..15 {
    expect region.runs_along(globe.meridian(west + at * 24 * degree))
      == if at < size - 1 { [run_between(pole, coast[at] * degree)] } else { [] }
  }
}

test "a cape that reaches the far pole doesn't change which side a ring holds" {
  tip = each("-90 5", "-90 0\n-90 10", "-90 0\n-90 0")
  region = region_of("outline\n60 0\n{tip}\n60 10\n60 120\n60 -120")
  expect region.runs_along(100 * degree) == [Run { south: 60 * degree, north: 90 * degree }]
}

test "an island in a lake is land, and a hole adds nothing where it sticks out" {
  lake = box(10.0, 30.0, 10.0, 50.0, "hole")
  region = region_of(box(0.0, 40.0, 0.0, 40.0) + lake + box(15.0, 25.0, 15.0, 25.0))
  expect [5.0, 12.0, 20.0, 35.0, 45.0].map(longitude => region.contains(place(20.0, longitude)))
    == [true, false, true, false, false]
  expect region.span == Span { west: 0, width: 40 * degree }
}

test "boxes match a plain model" (first: Block, rest: List<Block>) {
  blocks = [Block { ..first, is_hole: false }] + rest
  boxes = blocks.map(it => {
    (south, west) = (F64(it.south * 10 - 90), F64(it.west % 9 * 40 - 340))
    box(south, south + F64(it.height * 10), west, west + F64(it.width * 40), kind_of(it.is_hole))
  })

  region = region_of(boxes.join(""))
  for row in 0..18 {
    for column in 0..9 {
      expect region.contains(place(F64(row * 10 - 85), F64(column * 40 - 320)))
        == helpers.is_land_cell(blocks, row, column)
    }
  }
}

test "a meridian's runs hold each place inside once" (
  first: GridRing,
  rest: List<GridRing>,
  anywhere: Longitude,
) {
  region = region_from(rings_of(first, rest))
  for longitude in [anywhere, 0, 100 * degree, -180 * degree] {
    runs = region.runs_along(longitude)
    for latitude in -quarter_turn..quarter_turn by 5 * degree {
      expect runs.count(run => run.south <= latitude < run.north)
        == if region.contains(Place { latitude, longitude }) { 1 } else { 0 }
    }
  }
}

test "turning a region over the date line changes nothing" (
  first: GridRing,
  rest: List<GridRing>,
  turn: Longitude,
  longitude: Longitude,
) {
  expect region_from(rings_of(first, rest, turn)).runs_along(globe.meridian(longitude + turn))
    == region_from(rings_of(first, rest)).runs_along(longitude)
}

test "trimming loses no land from the region or from its span, whatever shape the rings are" (
  first: GridRing,
  rest: List<GridRing>,
  turn: Longitude,
) {
  set_time_limit(120s)
  rings = rings_of(first, rest.first_items(5), turn)
  (region, alone) = (region_from(rings), rings.map(region_within))
  for here in helpers.scattered_places(2000, turn) {
    is_land =
      alone.find_last_where(it => it.contains(here)) is some(last) and not rings[last].is_hole
    expect region.contains(here) == is_land
    if is_land {
      expect span.eastward(region.span.west, here.longitude) <= region.span.width
    }
  }
}

test "a polygon's hole erases no other polygon, whichever comes first" {
  [country, hole, enclave] = outlines.parse(
    box(0.0, 40.0, 0.0, 40.0) + box(10.0, 30.0, 10.0, 30.0, "hole") + box(10.0, 30.0, 10.0, 20.0)
  ) else panic("there are three rings")

  around: List<Ring> = [Ring { ..country, polygon: 0 }, Ring { ..hole, polygon: 0 }]
  inside: List<Ring> = [Ring { ..enclave, polygon: 1 }]
  region = region_from(each(around + inside, inside + around))
  expect [5.0, 15.0, 25.0, 35.0].map(longitude => region.contains(place(20.0, longitude)))
    == [true, true, false, true]
}

test "the region is what some polygon covers, in either order, and its span loses none of it" (
  polygons: List<GridPolygon>,
  turn: Longitude,
) {
  set_time_limit(120s)
  some_polygons = polygons.first_items(4)
  alone =
    some_polygons.map(polygon => { helpers.polygon_rings([polygon], turn).map(region_within) })

  for order in [copy some_polygons, some_polygons.reversed()] {
    region = region_from(helpers.polygon_rings(order, turn))
    for here in helpers.scattered_places(1000, turn) {
      is_land =
        alone.any(rings => rings[0].contains(here) and not rings[1..].any(it => it.contains(here)))
      expect region.contains(here) == is_land
      expect region.runs_along(here.longitude).any(run => run.south <= here.latitude < run.north)
        == is_land
      if is_land {
        expect span.eastward(region.span.west, here.longitude) <= region.span.width
      }
    }
  }
}

// The next two would take many minutes if each edge or each place cost as much as all the edges on
// its meridian, or on its parallel.

// Returns the place that's `along` a line from 10°N 180°, and `aside` to its right.
fn beside_line(heading: (Int, Int), along: Int, aside: Int) -> Place {
  (north, east) = heading
  Place {
    latitude: 10 * degree + north * along - east * aside,
    longitude: globe.meridian(180 * degree + east * along + north * aside),
  }
}

fn patch(heading: (Int, Int), from: Int, to: Int, left: Int, right: Int) -> Ring {
  corners = [(from, left), (to, left), (to, right), (from, right)]
  Ring { corners: corners.map(((along, aside)) => beside_line(heading, along, aside)) }
}

test "a detailed border is quick to trim and to look up, whichever way it runs" {
  set_time_limit(60s)
  (heading, waver) = (each((1, 0), (0, 1), (1, 1)), each(2, 1000))
  border = List.filled_by(100_000, at => beside_line(heading, at * 90, at % 2 * waver - waver / 2))
  back = [9 * degree, 0].map(along => beside_line(heading, along, -5 * degree))
  lake = Ring { ..patch(heading, degree, 2 * degree, -3 * degree, -2 * degree), is_hole: true }
  region = region_from([Ring { corners: border + back }, lake])
  for at in 1..99_999 {
    expect region.contains(beside_line(heading, at * 90, -waver))
    expect not region.contains(beside_line(heading, at * 90, waver))
  }
}

test "a raster's rows are quick to trim and to look up, in any order and whichever way they run" {
  set_time_limit(60s)
  (heading, stride, count) = (each((1, 0), (0, 1)), each(1, 7919), 50_000)
  rows = List.filled_by(count, at => {
    row = at * stride % count
    patch(heading, row * 100, row * 100 + 100, -5 * degree, row % 97 * degree / 100)
  })

  lake = Ring { ..patch(heading, degree, 2 * degree, -3 * degree, -2 * degree), is_hole: true }
  region = region_from(rows + [lake])
  for row in 0..count {
    expect region.contains(beside_line(heading, row * 100 + 50, degree / 2 + 1)) == (row % 97 > 50)
  }
}
