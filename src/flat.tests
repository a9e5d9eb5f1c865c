import ./helpers { place, region_from, typed }
import ./outlines
import ./region { Region }
import ./rings { Ring }
import ./span

fn chart(corners: [(Int, Int)]) -> List<Position> {
  corners.map(((east, north)) => Position { longitude: east * degree, latitude: north * degree })
}

fn region_of(positions: [Position]) -> Region {
  region_from(rings_of(positions).map(corners => Ring { corners }))
}

fn read_as_typed(positions: [Position]) -> List<List<Place>> {
  corners = positions.map(it => (globe.degrees(it.latitude), globe.degrees(it.longitude)))
  outlines.parse(typed(corners)).map(ring => ring.corners)
}

test "a polar cap, a wide wedge and a spiral have just the corners that they would if typed" {
  pole = each(-90, 90)
  coast = pole * 2 / 3
  cap = chart([(-180, coast), (-60, coast), (60, coast), (180, coast), (180, pole), (-180, pole)])
  wedge = chart([(0, coast), (100, coast), (200, coast), (200, pole), (0, pole)])
  spiral = chart([(-200, 0), (-50, 15), (50, 25), (200, 40), (50, 30), (-50, 20)])
  for ring in [cap, wedge, spiral] { expect rings_of(ring) == read_as_typed(ring) }
}

test "a ring may hold a hemisphere, more than one, or the whole globe" {
  east = each(0, 90, 180)
  found = region_of(chart([(-180, -90), (east, -90), (east, 90), (-180, 90)]))
  expect found.span == span.Span { west: -half_turn, width: (180 + east) * degree }
  for longitude in -175..180 by 10 {
    expect found.runs_along(longitude * degree).sum(run => run.north - run.south)
      == if longitude < east { half_turn } else { 0 }
  }
}

test "a ring that's wider than the globe holds its overlap with itself" {
  band = chart([(-190, 0), (-60, 0), (60, 0), (190, 0), (190, 9), (60, 9), (-60, 9), (-190, 9)])
  expect region_of(band).contains(place(5.0, each(0.0, 165.0, 175.0, 180.0, -175.0, -165.0)))
}

test "a spike is split off only if it comes round the globe onto its own land" {
  (tip_latitude, count) = each((5, 2), (40, 1))
  spike = chart([(175, 5), (60, 5), (-60, 5), (-200, tip_latitude), (-60, 5), (60, 5), (175, 5)])
  expect rings_of(spike + chart([(175, 0), (190, 0), (190, 9), (175, 9)])).size == count
}

// The plain rule, with a line that goes east where the program's goes north.
fn encloses(positions: [Position], east: F64, north: F64) -> Bool {
  var is_inside = false
  for at, from in positions {
    to = positions[(at + 1) % positions.size]
    (start, end) = (F64(from.latitude), F64(to.latitude))
    if (start > north) == (end > north) { continue }

    share = (north - start) / (end - start)
    if east < F64(from.longitude) + share * F64(to.longitude - from.longitude) {
      is_inside = not is_inside
    }
  }

  is_inside
}

type Row = Int where -3 <= it <= 3
type Column = Int where -12 <= it <= 12

// Returns the corners, with more along any edge that would be refused.
fn accepted(corners: [(Column, Row)]) -> List<Position> {
  coarse = chart(corners.map(((column, row)) => (column * 30, row * 30)))
  var positions = List<Position>()
  for at, from in coarse {
    to = corner_after(coarse, at)
    east = to.longitude - from.longitude
    steps = if east.abs() < half_turn or is_along_pole(from, to) { 1 } else { 5 }
    for step in 0..steps {
      positions.push(Position {
        longitude: from.longitude + east * step / steps,
        latitude: from.latitude + (to.latitude - from.latitude) * step / steps,
      })
    }
  }

  positions
}

test "a ring holds what it encloses on the chart, whatever it does at the poles" (
  corners: List<(Column, Row)>,
  ends: [Column; 4],
) {
  set_time_limit(120s)
  (south, north) = each((-3, 3), (-3, 2), (-2, 3), (-3, -2), (2, 3))
  frame: List<(Column, Row)> = [
    (ends[0], south),
    (ends[1], south),
    (ends[2], north),
    (ends[3], north),
  ]
  positions = accepted(frame + corners.first_items(5))
  found = region_of(positions)
  for here in helpers.scattered_places(300) {
    expect found.contains(here) == [-full_turn, 0, full_turn].any(turn => {
      encloses(positions, F64(here.longitude + turn), F64(here.latitude))
    })
  }

  for ring in rings_of(positions) {
    expect ring.size >= 3
    for at in 0..ring.size { expect offset_after(ring, at) != -half_turn }
  }
}
