// Which places are in the editor's region.
//
// A place is within a ring if the ring is crossed an odd number of times on the way to it from the
// north pole, or an even number if the ring holds that pole. Of the rings that a place is within,
// the last decides: it's in the region if that one is an outline, and not if it's a hole.
import ./edges { Edge }
import ./globe { Latitude, Longitude, Place, quarter_turn }
import ./outlines { Ring }
import ./poles
import ./span { Span }

data RingFacts { is_hole: Bool, holds_north_pole: Bool }

pub type Region {
  rings: List<RingFacts>,
  index: edges.Index,
  pub readonly span: Span,  // of the outlines, since a hole adds nothing
}

// The part of a meridian from `south` up to `north`.
pub data Run { south: Latitude, north: Latitude }

// On a map around `center`, each corner of each outline is as far east or west of the one before as
// it is on the globe. So no edge runs off one side and back in at the other.
pub spec fn has_no_stripe(rings: [Ring], center: Longitude) -> Bool {
  every ring in rings {
    every at, from in ring.corners {
      ring.is_hole or is_unbroken(from, ring.corners[(at + 1) % ring.corners.size], center)
    }
  }
}

spec fn is_unbroken(from: Place, to: Place, center: Longitude) -> Bool {
  globe.offset(center, to.longitude) - globe.offset(center, from.longitude)
    == globe.offset(from.longitude, to.longitude)
}

// Says that `all_edges` has the edges that leave the first `count` corners of a ring.
spec fn has_edges(all_edges: [Edge], ring: Ring, number: Size, count: Int) -> Bool {
  every at, corner in ring.corners {
    if at < count {
      all_edges.has(Edge.between(corner, ring.corners[(at + 1) % ring.corners.size], number))
    }
  }
}

pub fn Region.new(rings: [Ring]) -> Region {
  claim every center: Longitude {
    if result.span.stays_whole_around(center) { has_no_stripe(rings, center) }
  }

  var all_edges = List<Edge>()
  for number, ring in rings {
    // No edge of an earlier ring is left out.
    invariant every done in 0..number {
      has_edges(all_edges, rings[done], done, rings[done].corners.size)
    }

    for at, corner in ring.corners {
      invariant every done in 0..number {
        has_edges(all_edges, rings[done], done, rings[done].corners.size)
      }

      all_edges.push(Edge.between(corner, ring.corners[(at + 1) % ring.corners.size], number))
    }
  }

  parts = all_edges.filter(edge => not rings[edge.ring].is_hole).map(edge => edge.span)
  whole = span.around(parts)

  // Each edge of an outline is one of the parts, which `around` keeps off the seam.
  prove every center: Longitude {
    if whole.stays_whole_around(center) { has_no_stripe(rings, center) }
  } by {
    prove every number, ring in rings {
      every at, from in ring.corners {
        ring.is_hole or is_unbroken(from, ring.corners[(at + 1) % ring.corners.size], center)
      }
    } by {
      spec edge = Edge.between(from, ring.corners[(at + 1) % ring.corners.size], number)
      prove all_edges.has(edge)
    }
  }

  Region {
    rings: rings.map(ring => {
      RingFacts {
        is_hole: ring.is_hole,
        holds_north_pole: poles.held_by(ring.corners) == quarter_turn,
      }
    }),
    index: edges.Index.new(all_edges),
    span: whole,
  }
}

pub fn Region.contains(self, place: Place) -> Bool { @is_outline(@last_ring_around(place)) }

// Returns whether a hole that comes after this ring keeps the place out of the region.
pub fn Region.erases(self, place: Place, ring: Size) -> Bool {
  @last_ring_around(place) is some(last) and last > ring and @rings[last].is_hole
}

fn Region.last_ring_around(self, place: Place) -> Size? {
  // A place on an edge goes with what's north of it. Nothing is north of the pole, so that goes
  // with what's south.
  level = min(place.latitude, quarter_turn - 1)

  // These come ring by ring. A ring that holds a pole crosses every meridian, so it's among them.
  near = @index.near(place.longitude)
  var last: Size? = none, at = 0
  while at < near.size {
    ring = near[at].ring
    var is_within = @rings[ring].holds_north_pole
    while at < near.size and near[at].ring == ring {
      if near[at].crossing(place.longitude) is some(latitude) and latitude > level {
        is_within = not is_within
      }

      at += 1
    }

    if is_within { last = ring }
  }

  last
}

// Returns how many edges have to be looked at, to follow this meridian.
pub fn Region.edges_near(self, longitude: Longitude) -> Size { @index.near(longitude).size }

data Crossing { latitude: Latitude, ring: Size }

// Returns the parts of a meridian that are in the region, from north to south.
pub fn Region.runs_along(self, longitude: Longitude) -> List<Run> {
  var crossings = List<Crossing>(), within = Set<Size>()
  for edge in @index.near(longitude) {
    latitude = edge.crossing(longitude) else continue
    crossings.push(Crossing { latitude, ring: edge.ring })
    if @rings[edge.ring].holds_north_pole { _ = within.add(edge.ring) }
  }

  crossings.sort_by_int(crossing => -crossing.latitude)

  var runs = List<Run>(), north: Latitude = quarter_turn, last = within.keys().max()
  for crossing in crossings {
    if crossing.latitude < north and @is_outline(last) {
      runs.push(Run { south: crossing.latitude, north })
    }

    north = crossing.latitude
    if within.add(crossing.ring) {
      last = max(last else 0, crossing.ring)
    } else {
      _ = within.swap_remove(crossing.ring)
      if last == crossing.ring { last = within.keys().max() }
    }
  }

  if north > -quarter_turn and @is_outline(last) { runs.push(Run { south: -quarter_turn, north }) }

  runs
}

fn Region.is_outline(self, ring: Size?) -> Bool {
  ring is some(number) and not @rings[number].is_hole
}
