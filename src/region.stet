// Which places are in the editor's region.
//
// A place is within a ring if the ring is crossed an odd number of times on the way to it from the
// north pole, or an even number if the ring holds that pole. It's in the region if it's within an
// outline, and within no hole that erases that outline.
import ./coasts { Coast }
import ./edges { Edge }
import ./globe { Latitude, Longitude, Place, quarter_turn }
import ./layers { Layers }
import ./rings { Ring, has_no_hole }
import ./span { Span }
import ./stacks { Stack }
import ./trimming { Remains }

pub type Region {
  layers: Layers,                    // for finding a place
  index: edges.Index,                // for following a meridian
  pub readonly coasts: List<Coast>,  // of the land that the holes leave
  pub readonly span: Span,           // of those coasts
}

// The part of a meridian from `south` up to `north`.
pub data Run { south: Latitude, north: Latitude }

// On a map around `center`, each corner of each outline is as far east or west of the one before as
// it is on the globe. So no edge runs off one side and back in at the other.
pub spec fn has_no_stripe(rings: [Ring], center: Longitude) -> Bool {
  every ring in rings {
    every at, from in ring.corners {
      is_unbroken(from, ring.corners[(at + 1) % ring.corners.size], center)
    }
  }
}

spec fn is_unbroken(from: Place, to: Place, center: Longitude) -> Bool {
  globe.offset(center, to.longitude) - globe.offset(center, from.longitude)
    == globe.offset(from.longitude, to.longitude)
}

// The same, for the coasts that the holes leave.
pub spec fn has_no_stripe_along(coasts: [Coast], center: Longitude) -> Bool {
  every coast in coasts {
    every at in 1..coast.corners.size {
      is_unbroken(coast.corners[at - 1], coast.corners[at], center)
    }
  }
}

// Says that `parts` has the span of each of the coast's edges.
spec fn has_spans(parts: [Span], coast: Coast) -> Bool {
  every at in 1..coast.corners.size {
    parts.has(Edge.between(coast.corners[at - 1], coast.corners[at], coast.ring).span)
  }
}

fn span_of(coasts: [Coast]) -> Span {
  claim every center: Longitude {
    if result.stays_whole_around(center) { has_no_stripe_along(coasts, center) }
  }

  var parts = List<Span>()
  for number, coast in coasts {
    // No edge of an earlier coast is left out.
    invariant every done in 0..number { has_spans(parts, coasts[done]) }

    for at in 1..coast.corners.size {
      parts.push(Edge.between(coast.corners[at - 1], coast.corners[at], coast.ring).span)
    }
  }

  whole = span.around(parts)

  // Each edge is one of the parts, which `around` keeps off the seam.
  prove every center: Longitude {
    if whole.stays_whole_around(center) { has_no_stripe_along(coasts, center) }
  }

  whole
}

// Without a hole, each edge of an outline is an edge of its coast.
pub proof fn coasts_follow_outlines(rings: [Ring], box_holes: Size) {
  claim if has_no_hole(rings) and trimming.remains(rings, box_holes) returns land {
    every center: Longitude {
      if has_no_stripe_along(land.coasts, center) { has_no_stripe(rings, center) }
    }
  }
}

pub fn Region.new(take land: Remains) -> Region {
  claim identical(result.coasts, (old land).coasts)
  claim every center: Longitude {
    if result.span.stays_whole_around(center) { has_no_stripe_along(result.coasts, center) }
  }

  Region {
    layers: Layers.new(land.rings),
    index: edges.Index.new(edges.of(land.rings)),
    span: span_of(land.coasts),
    coasts: land.coasts,
  }
}

pub fn Region.contains(self, place: Place) -> Bool {
  // A place on an edge goes with what's north of it. Nothing is north of the pole, so that goes
  // with what's south.
  point = Place { ..place, latitude: min(place.latitude, quarter_turn - 1) }

  // This goes from the last ring back, past any outlines that a hole erases. It needs no Stack,
  // which would be slow to make for each pixel.
  var end = @layers.loops.size
  while @layers.last_holding(point, end) is some(ring) {
    :hole(first_erased) = @layers.roles[ring] else return true
    end = first_erased
  }

  false
}

// Returns how many edges have to be looked at, to follow this meridian.
pub fn Region.edges_near(self, longitude: Longitude) -> Size { @index.near(longitude).size }

data Crossing { latitude: Latitude, ring: Size }

// Returns the parts of a meridian that are in the region, from north to south.
pub fn Region.runs_along(self, longitude: Longitude) -> List<Run> {
  var crossings = List<Crossing>(), around_pole = List<Size>()
  for edge in @index.near(longitude) {
    latitude = edge.crossing(longitude) else continue
    crossings.push(Crossing { latitude, ring: edge.ring })
    if @layers.loops[edge.ring].holds_north_pole and around_pole.last() != edge.ring {
      around_pole.push(edge.ring)
    }
  }

  crossings.sort_by_int(crossing => -crossing.latitude)

  var runs = List<Run>(), north: Latitude = quarter_turn, stack = Stack {}
  for ring in around_pole { stack.cross(ring, @layers.roles[ring]) }
  for crossing in crossings {
    if crossing.latitude < north and stack.is_land() {
      runs.push(Run { south: crossing.latitude, north })
    }

    north = crossing.latitude
    stack.cross(crossing.ring, @layers.roles[crossing.ring])
  }

  if north > -quarter_turn and stack.is_land() { runs.push(Run { south: -quarter_turn, north }) }

  runs
}
