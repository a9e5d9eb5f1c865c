// Which places are in the editor's region.
//
// A place is within a ring if the ring is crossed an odd number of times on the way to it from the
// north pole, or an even number if the ring holds that pole. Of the rings that a place is within,
// the last decides: it's in the region if that one is an outline, and not if it's a hole.
import ./edges { Edge }
import ./globe { Latitude, Longitude, Place, quarter_turn }
import ./outlines { Ring, has_no_hole }
import ./poles
import ./span { Span }
import ./trimming { Coast }

data RingFacts { is_hole: Bool, holds_north_pole: Bool }

pub type Region {
  rings: List<RingFacts>,
  index: edges.Index,
  pub readonly coasts: List<Coast>,  // of the land that the holes leave
  pub readonly span: Span,           // of those coasts
}

// The part of a meridian from `south` up to `north`.
pub data Run { south: Latitude, north: Latitude }

// On a map around `center`, each corner of each outline is as far east or west of the one before as
// it is on the globe. So no edge runs off one side and back in at the other.
pub spec fn has_no_stripe(rings: [Ring], center: Longitude) -> Bool {
  every ring in rings {
    every at, from in ring.corners {
      is_unbroken(from, ring.corners[(at + 1) % ring.corners.size], center)
    }
  }
}

spec fn is_unbroken(from: Place, to: Place, center: Longitude) -> Bool {
  globe.offset(center, to.longitude) - globe.offset(center, from.longitude)
    == globe.offset(from.longitude, to.longitude)
}

// The same, for the coasts that the holes leave.
pub spec fn has_no_stripe_along(coasts: [Coast], center: Longitude) -> Bool {
  every coast in coasts {
    every at in 1..coast.corners.size {
      is_unbroken(coast.corners[at - 1], coast.corners[at], center)
    }
  }
}

// Says that `parts` has the span of each of the coast's edges.
spec fn has_spans(parts: [Span], coast: Coast) -> Bool {
  every at in 1..coast.corners.size {
    parts.has(Edge.between(coast.corners[at - 1], coast.corners[at], coast.ring).span)
  }
}

fn span_of(coasts: [Coast]) -> Span {
  claim every center: Longitude {
    if result.stays_whole_around(center) { has_no_stripe_along(coasts, center) }
  }

  var parts = List<Span>()
  for number, coast in coasts {
    // No edge of an earlier coast is left out.
    invariant every done in 0..number { has_spans(parts, coasts[done]) }

    for at in 1..coast.corners.size {
      parts.push(Edge.between(coast.corners[at - 1], coast.corners[at], coast.ring).span)
    }
  }

  whole = span.around(parts)

  // Each edge is one of the parts, which `around` keeps off the seam.
  prove every center: Longitude {
    if whole.stays_whole_around(center) { has_no_stripe_along(coasts, center) }
  }

  whole
}

pub fn Region.new(rings: [Ring]) -> Region {
  claim every center: Longitude {
    if result.span.stays_whole_around(center) { has_no_stripe_along(result.coasts, center) }
  }

  claim every center: Longitude {
    if has_no_hole(rings) and result.span.stays_whole_around(center) {
      has_no_stripe(rings, center)
    }
  }

  left = trimming.remains(rings)

  // Without a hole, each edge of an outline is an edge of its coast.
  prove every center: Longitude {
    if has_no_hole(rings) and has_no_stripe_along(left.coasts, center) {
      has_no_stripe(rings, center)
    }
  }

  Region {
    rings: left.rings.map(ring => {
      RingFacts {
        is_hole: ring.is_hole,
        holds_north_pole: poles.held_by(ring.corners) == quarter_turn,
      }
    }),
    index: edges.Index.new(edges.of(left.rings)),
    span: span_of(left.coasts),
    coasts: left.coasts,
  }
}

pub fn Region.contains(self, place: Place) -> Bool { @is_outline(@last_ring_around(place)) }

fn Region.last_ring_around(self, place: Place) -> Size? {
  // A place on an edge goes with what's north of it. Nothing is north of the pole, so that goes
  // with what's south.
  level = min(place.latitude, quarter_turn - 1)

  // These come ring by ring. A ring that holds a pole crosses every meridian, so it's among them.
  near = @index.near(place.longitude)
  var last: Size? = none, at = 0
  while at < near.size {
    ring = near[at].ring
    var is_within = @rings[ring].holds_north_pole
    while at < near.size and near[at].ring == ring {
      if near[at].crossing(place.longitude) is some(latitude) and latitude > level {
        is_within = not is_within
      }

      at += 1
    }

    if is_within { last = ring }
  }

  last
}

// Returns how many edges have to be looked at, to follow this meridian.
pub fn Region.edges_near(self, longitude: Longitude) -> Size { @index.near(longitude).size }

data Crossing { latitude: Latitude, ring: Size }

// Returns the parts of a meridian that are in the region, from north to south.
pub fn Region.runs_along(self, longitude: Longitude) -> List<Run> {
  var crossings = List<Crossing>(), within = Set<Size>()
  for edge in @index.near(longitude) {
    latitude = edge.crossing(longitude) else continue
    crossings.push(Crossing { latitude, ring: edge.ring })
    if @rings[edge.ring].holds_north_pole { _ = within.add(edge.ring) }
  }

  crossings.sort_by_int(crossing => -crossing.latitude)

  var runs = List<Run>(), north: Latitude = quarter_turn, last = within.keys().max()
  for crossing in crossings {
    if crossing.latitude < north and @is_outline(last) {
      runs.push(Run { south: crossing.latitude, north })
    }

    north = crossing.latitude
    if within.add(crossing.ring) {
      last = max(last else 0, crossing.ring)
    } else {
      _ = within.swap_remove(crossing.ring)
      if last == crossing.ring { last = within.keys().max() }
    }
  }

  if north > -quarter_turn and @is_outline(last) { runs.push(Run { south: -quarter_turn, north }) }

  runs
}

fn Region.is_outline(self, ring: Size?) -> Bool {
  ring is some(number) and not @rings[number].is_hole
}
