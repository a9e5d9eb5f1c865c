// Puts a ring that's drawn on a flat chart of longitude and latitude, as GeoJSON's are, on the
// globe.
import ./globe { Latitude, Place, degree, full_turn, half_turn, quarter_turn }
import ./overlaps
import ./poles
import ./rings { corner_after, offset_after }

// On the chart, 180 and -180 are a whole turn apart.
pub type ChartLongitude = Int where -full_turn <= it <= full_turn
pub data Position { longitude: ChartLongitude, latitude: Latitude }

fn Position.place(self) -> Place {
  Place { latitude: @latitude, longitude: globe.meridian(@longitude) }
}

pub fn is_along_pole(from: Position, to: Position) -> Bool {
  from.latitude == to.latitude and from.latitude.abs() == quarter_turn
}

// Returns the corners as they'd be read if they were typed.
fn as_typed(positions: [Position]) -> List<Place> {
  corners = positions.map(position => position.place())
  detour = poles.detour(corners) else return corners
  corners[..detour.after + 1] + detour.corners + corners[detour.after + 1..]
}

// Returns whether the typed corners would be accepted, and would hold what the chart's ring does.
//
// They differ only along the poles. Places are judged from the north one, so each turn that's lost
// along it swaps the inside for the outside, and so does holding it.
fn is_read_alike(positions: [Position], typed: [Place]) -> Bool {
  var lost = 0
  for at, from in positions {
    to = corner_after(positions, at)
    if is_along_pole(from, to) and to.latitude > 0 { lost += to.longitude - from.longitude }
  }

  for at, from in typed {
    offset = offset_after(typed, at)
    if offset == -half_turn { return false }
    if min(from.latitude, corner_after(typed, at).latitude) == quarter_turn { lost -= offset }
  }

  (lost / full_turn % 2 != 0) == (poles.held_by(typed) == quarter_turn)
}

// Returns the corners, with enough more along the poles that each edge's short way is the chart's.
fn spelled_out(positions: [Position]) -> List<Place> {
  var corners = List<Place>()
  for at, from in positions {
    east = corner_after(positions, at).longitude - from.longitude
    steps = if east.abs() < half_turn { 1 } else { east.abs().ceil_div(120 * degree) }
    for step in 0..steps {
      corners.push(Position { ..from, longitude: from.longitude + east * step / steps }.place())
    }
  }

  corners
}

// The typed corners are kept where they'll do, since any other corner could move the scores a
// little.
fn on_globe(positions: [Position]) -> List<Place> {
  typed = as_typed(positions)
  if is_read_alike(positions, typed) { typed } else { spelled_out(positions) }
}

// Returns the part of the ring that's west of `cut` if `side` is -1, or east of it if that's 1.
fn part_beside(positions: [Position], cut: ChartLongitude, side: Int) -> List<Position> {
  var part = List<Position>()
  for at, from in positions {
    to = corner_after(positions, at)
    (start, end) = (from.longitude - cut, to.longitude - cut)
    if start * side >= 0 { part.push(from) }
    if start.sign() * end.sign() < 0 {
      rise = (to.latitude - from.latitude) * start / (start - end)
      part.push(Position { longitude: cut, latitude: from.latitude + rise })
    }
  }

  part
}

// Returns the corners of one ring or two, which between them hold what these positions enclose.
// The last position joins the first. Only an edge along a pole may be as long as half a turn.
pub fn rings_of(positions: [Position]) -> List<List<Place>> {
  require positions.size >= 3

  var west = positions[0].longitude, east = west
  for position in positions {
    (west, east) = (min(west, position.longitude), max(east, position.longitude))
  }

  if east - west > full_turn {
    // Where one ring overlapped itself on the globe it would hold nothing, so it has to be two.
    parts = [-1, 1].map(side => on_globe(part_beside(positions, west + full_turn, side)))
    if overlap(parts[0], parts[1]) { return parts }
  }

  [on_globe(positions)]
}

// A western part with no area is a spike, which overlaps wherever it runs into the other part.
fn overlap(western: [Place], eastern: [Place]) -> Bool {
  if overlaps.has_area(western) {
    overlaps.shares_area(western, [eastern])
  } else {
    overlaps.runs_into(western, eastern)
  }
}
