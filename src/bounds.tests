import ./globe { degree }
import ./helpers { GridBounds, GridPolygon, GridRing, box, cap, region_from }
import ./outlines
import ./region { Region }
import ./survey
import ./trimming { Remains }

test "a box runs east from its west side" {
  expect parse("-10,35,30, 60.5") == Bounds {
    span: Span { west: -10 * degree, width: 40 * degree },
    south: 35 * degree,
    north: 60_500_000,
  }

  expect parse("170,-25,-170,-10").span == Span { west: 170 * degree, width: 20 * degree }
  expect parse("180,-25,-170,-10").span == Span { west: -half_turn, width: 10 * degree }
  expect parse("-180,-90,180,90").span == Span { west: -half_turn, width: full_turn }
}

test "a box that's malformed, empty or off the globe is refused" {
  expect parse(
    each("", "1,2,3", "1,2,3,4,5", "1,,3,4", "a,2,3,4", "nan,2,3,4")
  ) fails :not_four_numbers
  expect parse(each("-180.1,0,9,9", "0,0,190,9")) fails :bad_longitude
  expect parse(each("0,-90.1,9,9", "0,0,9,91")) fails :bad_latitude
  expect parse(each("5,0,5,9", "180,0,-180,9", "180,0,180,9", "5,0,5.0000001,9")) fails :no_width
  expect parse(each("0,9,9,9", "0,9,9,0", "0,9,9,9.0000001")) fails :no_height
}

test "a box that cuts nothing leaves just the rings inside it, even those that touch its sides" {
  inside = box(0.0, 10.0, 170.0, 190.0) + box(0.0, 5.0, 170.0, 175.0) + box(0.0, 10.0, 170.0, 190.0)
  touching = box(10.0, 20.0, 170.0, 190.0) + box(0.0, 10.0, 190.0, 200.0)
  past_corner = "outline\n5 160\n20 160\n20 175\n"
  rings = outlines.parse(touching + inside + past_corner + cap(-60.0))
  expect parse("170,0,-170,10").trim(rings) == Boxed { rings: outlines.parse(inside) }
  expect parse("-180,-90,180,90").trim(rings) == Boxed { rings }
}

fn remains_within(within: Bounds, rings: [Ring]) -> Remains {
  boxed = within.trim(rings)
  trimming.remains(boxed.rings, boxed.box_holes)
}

test "a box keeps land that has no corner in it, and a pole only if it reaches it" {
  for north in [80, 90] {
    trimmed = remains_within(parse("-180,70,180,{north}"), outlines.parse(cap(60.0)))
    found = survey.of(trimmed) else panic("no land is left")
    expect found.reaches_pole(quarter_turn) == (north == 90)
    expect found.region.runs_along(0) == [region.Run { south: 70 * degree, north: north * degree }]
  }
}

test "a spike with no width has no say outside the box, though the box erases no land" {
  tip = each("0 170", "80 10", "80 170")
  rings = outlines.parse("outline\n0 0\n0 10\n{tip}\n0 10\n10 10\n10 0")
  found = Region.new(remains_within(parse("-5,-5,50,50"), rings))
  expect found.span == Span { west: 0, width: 10 * degree }
  expect found.coasts.all(coast => coast.corners.all(corner => corner.latitude <= 10 * degree))
}

fn expect_land_within(grid: GridBounds, rings: [Ring]) {
  within = grid.bounds() else return
  (west, south, east, north) = grid.degrees()
  (whole, trimmed) = (region_from(rings), Region.new(remains_within(within, rings)))
  for here in helpers.scattered_places(1000) {
    (latitude, longitude) = (globe.degrees(here.latitude), globe.degrees(here.longitude))
    is_between = if west < east {
      west < longitude < east
    } else {
      longitude > west or longitude < east
    }

    expect trimmed.contains(here)
      == (whole.contains(here) and is_between and south < latitude < north)
    if trimmed.contains(here) {
      expect eastward(trimmed.span.west, here.longitude) <= trimmed.span.width
    }
  }
}

test "just the land within the box remains, of typed rings" (
  grid: GridBounds,
  first: GridRing,
  rest: List<GridRing>,
) {
  set_time_limit(120s)
  expect_land_within(grid, helpers.rings_of(first, rest.first_items(3)))
}

test "just the land within the box remains, of polygons" (
  grid: GridBounds,
  polygons: List<GridPolygon>,
) {
  set_time_limit(120s)
  expect_land_within(grid, helpers.polygon_rings(polygons))
}

test "land that's cut on every side has the box's own span and coast" (grid: GridBounds) {
  within = grid.bounds() else return
  world = outlines.parse(box(-90.0, 90.0, -180.0, 0.0) + box(-90.0, 90.0, 0.0, 180.0))
  found = Region.new(remains_within(within, world))
  expect found.span == within.span
  for coast in found.coasts {
    expect coast.corners.all(corner => within.south <= corner.latitude <= within.north)
  }
}
