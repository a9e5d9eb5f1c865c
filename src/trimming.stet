// What remains of the editor's rings, once her holes have erased what they cover.
import ./edges { Edge }
import ./globe { Place }
import ./layers { Layers }
import ./rings { Ring, corner_after, has_no_hole }
import ./sides { Share }
import ./stacks { Stack }

// A line that begins along one ring, and may go on along others. Its last corner doesn't join its
// first.
pub data Coast { ring: Size, corners: List<Place> }

// The rings hold the same places as those that were given. The coasts go all round those places.
pub data Remains { rings: List<Ring>, coasts: List<Coast> }

fn whole_coast(ring: Ring, number: Size) -> Coast {
  Coast { ring: number, corners: ring.corners + [ring.corners[0]] }
}

// A part of an edge that has land beside it.
data Shore { ring: Size, from: Place, to: Place }

// What's been seen of one ring, beside all the edges.
data Trace {
  decides: Bool = false,     // that some place is land, or that some land is erased
  is_trimmed: Bool = false,  // a hole that could erase it reaches its edge
  shores: List<Shore> = [],
}

fn hole_outside_box(stack: Stack, rings: [Ring]) -> Size? {
  number = (try stack.holes.last()).ring
  if rings[number].is_outside_box { number } else { none }
}

// Notes what's beside the edge that leaves `corner`.
fn trace_edge(rings: [Ring], layers: Layers, edge: Edge, corner: Place, edit traces: [Trace]) {
  var parts = List<(Share, Share)>()
  sides.each_piece(layers, edge, (from, to, stacks) => {
    for stack in stacks {
      stack.each_deciding_ring(ring => traces[ring].decides = true)
      if stack.eraser_of(edge.ring) is not none { traces[edge.ring].is_trimmed = true }
    }

    // The box cuts off a spike that leaves it, even if there's no land to erase.
    if not rings[edge.ring].is_hole
        and stacks.all(stack => hole_outside_box(stack, rings) is not none) {
      for stack in stacks {
        if hole_outside_box(stack, rings) is some(hole) { traces[hole].decides = true }
      }
    }

    if not stacks.any(stack => stack.is_land()) { return }
    if edit parts.last() is some(part) and part.1 == from {
      part.1 = to
    } else {
      parts.push((from, to))
    }
  })

  if edge.west_end() != corner { parts = parts.reversed().map(((west, east)) => (east, west)) }
  for (from, to) in parts {
    traces[edge.ring].shores.push(Shore {
      ring: edge.ring,
      from: sides.place_along(edge, from),
      to: sides.place_along(edge, to),
    })
  }
}

// The rings divide the globe into patches, and each patch is beside some edge. So this sees them
// all.
fn traces_of(rings: [Ring]) -> List<Trace> {
  layers = Layers.new(rings)
  var traces = List.filled(rings.size, Trace {})
  for number, ring in rings {
    for at, corner in ring.corners {
      edge = Edge.between(corner, corner_after(ring.corners, at), number)
      trace_edge(rings, layers, edge, corner, edit traces)
    }
  }

  traces
}

// Joins shores end to end, so that an island has one coast whichever rings it was cut from.
fn joined(shores: [Shore]) -> List<Coast> {
  var ending_at = Map<Place, List<Size>>()
  for number, shore in shores {
    for end in [shore.from, shore.to] { ending_at.get_or_insert(end, []).push(number) }
  }

  var coasts = List<Coast>(), is_joined = List.filled(shores.size, false)
  for number, first in shores {
    if replace(edit is_joined[number], true) { continue }

    var here = first.to, corners: List<Place> = [first.from, first.to]
    while ending_at.get_or_insert(here, []).pop() is some(next) {
      if replace(edit is_joined[next], true) { continue }

      here = if shores[next].from == here { shores[next].to } else { shores[next].from }
      corners.push(here)
    }

    coasts.push(Coast { ring: first.ring, corners })
  }

  coasts
}

pub fn remains(rings: [Ring]) -> Remains {
  // Without a hole, each outline is a coast, all the way round.
  claim if has_no_hole(rings) {
    result.coasts.size == rings.size and every number, ring in rings {
      result.coasts[number].corners == ring.corners + [ring.corners[0]]
    }
  }

  if rings.all(ring => not ring.is_hole) {
    return Remains { rings, coasts: List.filled_by(rings.size, at => whole_coast(rings[at], at)) }
  }

  var kept = List<Ring>(), coasts = List<Coast>(), shores = List<Shore>()
  for number, trace in traces_of(rings) {
    ring = rings[number]
    if not ring.is_hole and not trace.is_trimmed {
      kept.push(ring)
      coasts.push(whole_coast(ring, number))
    } else if trace.decides {
      kept.push(ring)
      shores.extend(trace.shores)
    }
  }

  // Without an erased outline, its hole may have nothing to erase.
  if kept.size < rings.size { return remains(kept) }

  // Where the search starts can depend on the first corner, so the coasts keep the file's order.
  Remains { rings: kept, coasts: (coasts + joined(shores)).sorted_by(coast => coast.ring) }
}

// Marks each outline that has land beside this edge.
fn mark_land_beside(layers: Layers, edge: Edge, edit is_kept: [Bool]) {
  // Every patch is beside some edge that has width, so the others needn't be followed.
  if edge.span.width == 0 { return }

  sides.each_piece(layers, edge, (_, _, stacks) => {
    for stack in stacks {
      for outline in stack.outlines {
        if stack.eraser_of(outline) is none { is_kept[outline] = true }
      }
    }
  })
}

// Leaves out each polygon or typed outline that covers no land, since it encloses nothing or is all
// erased. One that has any land, however thin, is kept just as it is.
pub fn with_land(take rings: List<Ring>) -> List<Ring> {
  layers = Layers.new(rings)
  var is_kept = rings.map(ring => ring.is_hole)

  // An outline's first edge usually settles it.
  for number in 0..rings.size {
    for edge in edges.of(rings[number..number + 1]) {
      if is_kept[number] { break }
      mark_land_beside(layers, edge, edit is_kept)
    }
  }

  if not is_kept.has(false) { return rings }

  // Holes may have left land in the middle of an outline, away from its own edges.
  for edge in edges.of(rings.filter(ring => ring.is_hole)) {
    mark_land_beside(layers, edge, edit is_kept)
  }

  // A polygon's rings stay or go together. It has two outlines if it overlaps itself on the globe.
  var polygons = Set<Size>(), kept = List<Ring>()
  for number, ring in rings {
    if not ring.is_hole and is_kept[number] and ring.polygon is some(polygon) {
      polygons.add(polygon)
    }
  }

  for number, ring in take rings {
    if ring.polygon.map(polygon => polygons.has(polygon)) else is_kept[number] { kept.push(ring) }
  }

  kept
}
