// What remains of the editor's rings, once her holes have erased what they cover.
import ./edges { Edge }
import ./globe { Place }
import ./outlines { Ring }
import ./sides { Layers, Share, Stack }

// A line along a ring, or along a part of one. Its last corner doesn't join its first.
pub data Coast { corners: List<Place> }

// The rings hold the same places as those that were given. The coasts go all round those places.
pub data Remains { rings: List<Ring>, coasts: List<Coast> }

fn whole_coast(ring: Ring) -> Coast { Coast { corners: ring.corners + [ring.corners[0]] } }

// What's been seen of one ring, beside all the edges.
data Trace {
  decides: Bool = false,     // that some place is land, or that some land is erased
  is_trimmed: Bool = false,  // a later hole reaches its edge
  coasts: List<Coast> = [],  // the parts of its edge that have land beside them
}

fn is_land(stack: Stack) -> Bool {
  stack.outlines.last() is some(outline) and (stack.holes.last() else -1) < outline
}

// Returns the last outline, or else the hole that first erased it.
fn deciding_ring(stack: Stack) -> Size? {
  outline = try stack.outlines.last()
  stack.holes.get(stack.holes.partition_point(hole => hole < outline)) else outline
}

// Notes what's beside an edge. Returns its parts that have land beside them, from its west end.
fn trace_edge(layers: Layers, edge: Edge, edit traces: [Trace]) -> List<(Place, Place)> {
  var parts = List<(Share, Share)>()
  layers.each_piece(edge, (from, to, stacks) => {
    for stack in stacks {
      if deciding_ring(stack) is some(ring) { traces[ring].decides = true }
      if stack.holes.last() is some(hole) and hole > edge.ring {
        traces[edge.ring].is_trimmed = true
      }
    }

    if not stacks.any(is_land) { return }
    if edit parts.last() is some(part) and part.1 == from {
      part.1 = to
    } else {
      parts.push((from, to))
    }
  })

  parts.map(((from, to)) => sides.ends_of(edge, from, to))
}

fn Trace.add_coast(edit self, from: Place, to: Place) {
  if edit @coasts.last() is some(coast) and coast.corners.last() == from {
    coast.corners.push(to)
  } else {
    @coasts.push(Coast { corners: [from, to] })
  }
}

// The rings divide the globe into patches, and each patch is beside some edge. So this sees them
// all.
fn traces_of(rings: [Ring]) -> List<Trace> {
  layers = Layers.new(rings)
  var traces = List.filled(rings.size, Trace {})
  for number, ring in rings {
    for at, corner in ring.corners {
      edge = Edge.between(corner, ring.corners[(at + 1) % ring.corners.size], number)
      parts = trace_edge(layers, edge, edit traces)
      if edge.west_end() == corner {
        for (west, east) in parts { traces[number].add_coast(west, east) }
      } else {
        for (west, east) in reverse parts { traces[number].add_coast(east, west) }
      }
    }
  }

  traces
}

pub fn remains(rings: [Ring]) -> Remains {
  if rings.all(ring => not ring.is_hole) {
    return Remains { rings, coasts: rings.map(whole_coast) }
  }

  var kept = List<Ring>(), coasts = List<Coast>()
  for number, trace in traces_of(rings) {
    ring = rings[number]
    if not ring.is_hole and not trace.is_trimmed {
      kept.push(ring)
      coasts.push(whole_coast(ring))
    } else if trace.decides {
      kept.push(ring)
      coasts.extend(trace.coasts)
    }
  }

  // Without an erased outline, its hole may have nothing to erase. A third look never drops more.
  if kept.size < rings.size { remains(kept) } else { Remains { rings: kept, coasts } }
}
