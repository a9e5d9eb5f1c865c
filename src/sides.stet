// Which rings lie on either side of an edge, all the way along it.
//
// Each side is followed by a path that's infinitely close to the edge, and nothing is rounded. So
// no sliver is too thin to be found, and edges that run together have nothing between them.
import ./edges { Edge }
import ./globe { Longitude, Place, quarter_turn }
import ./layers { Layers }
import ./loops { Loop }
import ./stacks { Stack }

// How far along an edge a point is, from its west end.
pub data Share { part: Int, whole: Int } where 0 <= part <= whole and whole > 0

fn Share.is_before(self, other: Share) -> Bool {
  i128(@part) * i128(other.whole) < i128(other.part) * i128(@whole)
}

fn Share.times(self, length: Int) -> Int {
  Int((i128(length) * i128(@part)).floor_div(i128(@whole)))
}

// Rounds south and west, so two edges that cross agree on the place. No land is lost to a seam that
// way, since a map includes its west edge and not its east one.
pub fn place_along(edge: Edge, share: Share) -> Place {
  along = direction(edge)
  Place {
    latitude: edge.west_latitude + share.times(along.north),
    longitude: edge.span.meridian_at(share.times(along.east)),
  }
}

data Vector { east: Int, north: Int }

// Returns a positive number if `other` points to the left of this, and 0 if they're parallel.
fn Vector.turn_to(self, other: Vector) -> Int { @east * other.north - @north * other.east }

fn direction(edge: Edge) -> Vector {
  Vector { east: edge.span.width, north: edge.east_latitude - edge.west_latitude }
}

// Returns the way from one edge's west end to another's.
fn displacement(from: Edge, to: Edge) -> Vector {
  Vector {
    east: globe.offset(from.span.west, to.span.west),
    north: to.west_latitude - from.west_latitude,
  }
}

// A path beside an edge. It starts a tiny step `ahead` of the west end, and a far tinier one
// `aside`.
data Path { edge: Edge, hand: Int, ahead: Vector, aside: Vector }

// Returns the left path and the right one, but none that's beyond a pole.
fn paths_beside(edge: Edge) -> List<Path> {
  along = direction(edge)
  ahead = if along == Vector { east: 0, north: 0 } { Vector { east: 1, north: 0 } } else { along }
  [1, -1]
    .filter(hand => edge.west_latitude != hand * quarter_turn or along.north != 0)
    .map(hand => {
      Path {
        edge,
        hand,
        ahead,
        aside: Vector { east: -hand * ahead.north, north: hand * ahead.east },
      }
    })
}

// Returns the meridian that the path starts just east of.
fn Path.meridian(self) -> Longitude {
  @edge.span.meridian_at(if @ahead.east == 0 and @aside.east < 0 { -1 } else { 0 })
}

fn Path.starts_south_of(self, other: Edge) -> Bool {
  along = direction(other)
  (along.turn_to(displacement(other, @edge)), along.turn_to(@ahead), along.turn_to(@aside))
    < (0, 0, 0)
}

// Returns where the path crosses another edge, if it does.
fn Path.crossing(self, other: Edge) -> Share? {
  (ours, theirs, between) = (direction(@edge), direction(other), displacement(@edge, other))
  (to_west_end, slant) = (ours.turn_to(between), ours.turn_to(theirs))
  if (@hand * to_west_end > 0) == (@hand * (to_west_end + slant) > 0) { return none }

  (part, whole) = (between.turn_to(theirs) * slant.sign(), slant.abs())
  if 0 < part < whole { Share { part, whole } } else { none }
}

data Crossing { at: Share, side: Size, ring: Size }

fn Path.starts_within(self, ring: Loop) -> Bool {
  start = Place { latitude: @edge.west_latitude, longitude: @meridian() }
  ring.holds(
    start,
    other => other.crossing(start.longitude) is not none and @starts_south_of(other),
  )
}

// Splits an edge wherever another crosses it or meets it. Visits each piece, from the west end,
// with the rings on its left and on its right. An edge along a pole has only one side.
pub fn each_piece(layers: Layers, edge: Edge, visit: fn(Share, Share, [Stack])) {
  (paths, reach) = (paths_beside(edge), edge.extent())
  var sides = List.filled(paths.size, Stack {}), crossings = List<Crossing>()
  layers.each_ring_near(reach, ring => {
    for side, path in paths {
      if path.starts_within(layers.loops[ring]) { sides[side].cross(ring, layers.roles[ring]) }
    }

    layers.loops[ring].each_edge_near(reach, other => {
      for side, path in paths {
        if path.crossing(other) is some(at) { crossings.push(Crossing { at, side, ring }) }
      }
    })
  })

  crossings.sort_with((one, other) => one.at.is_before(other.at))

  var from = Share { part: 0, whole: 1 }
  for crossing in crossings {
    if from.is_before(crossing.at) {
      visit(from, crossing.at, sides)
      from = crossing.at
    }

    sides[crossing.side].cross(crossing.ring, layers.roles[crossing.ring])
  }

  visit(from, Share { part: 1, whole: 1 }, sides)
}
