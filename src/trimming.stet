// What remains of the editor's rings, once her holes have erased what they cover.
import ./coasts { Coast, Shore, Shoreline, joined, whole_coast }
import ./edges { Edge }
import ./layers { Layers }
import ./rings { Ring, has_no_hole }
import ./sides
import ./stacks { Stack }

// The rings hold the same places as those that were given. The coasts go all round those places.
pub data Remains { rings: List<Ring>, coasts: List<Coast> }

// What's been seen of one ring, beside all the edges.
data Trace {
  decides: Bool = false,     // that some place is land, or that some land is erased
  is_trimmed: Bool = false,  // a hole that could erase it reaches its edge
  shores: List<Shore> = [],
}

// Marks the rings that make the places beside a piece of an edge land, or that erase their land.
fn mark_deciding_rings(beside: [Stack], edit traces: [Trace]) {
  for stack in beside {
    stack.each_deciding_ring(ring => traces[ring].decides = true)
  }
}

fn hole_outside_box(stack: Stack, rings: [Ring]) -> Size? {
  number = (try stack.holes.last()).ring
  if rings[number].is_outside_box { number } else { none }
}

// Marks the box's holes that cover both sides of a piece of an outline. They may erase no land, but
// they're needed to cut off a spike that leaves the box.
fn mark_spike_cutters(beside: [Stack], rings: [Ring], edit traces: [Trace]) {
  if beside.any(stack => hole_outside_box(stack, rings) is none) { return }

  for stack in beside {
    if hole_outside_box(stack, rings) is some(hole) { traces[hole].decides = true }
  }
}

fn is_beside_eraser(outline: Size, beside: [Stack]) -> Bool {
  beside.any(stack => stack.eraser_of(outline) is not none)
}

// The rings divide the globe into patches, and each patch is beside some edge, so this sees them
// all. Following an edge is the slow part, so it's done once for all that a Trace holds.
fn traces_of(rings: [Ring]) -> List<Trace> {
  layers = Layers.new(rings)
  var traces = List.filled(rings.size, Trace {})
  for number, ring in rings {
    for at, edge in layers.loops[number].edges {
      var shoreline = Shoreline {}
      sides.each_piece(layers, edge, (from, to, beside) => {
        mark_deciding_rings(beside, edit traces)
        if not ring.is_hole { mark_spike_cutters(beside, rings, edit traces) }
        if is_beside_eraser(number, beside) { traces[number].is_trimmed = true }
        if beside.any(stack => stack.is_land()) { shoreline.add(from, to) }
      })

      shoreline.each_shore(edge, ring.corners[at], shore => traces[number].shores.push(shore))
    }
  }

  traces
}

pub fn remains(rings: [Ring]) -> Remains {
  // Without a hole, each outline is a coast, all the way round.
  claim if has_no_hole(rings) {
    result.coasts.size == rings.size and every number, ring in rings {
      result.coasts[number].corners == ring.corners + [ring.corners[0]]
    }
  }

  if rings.all(ring => not ring.is_hole) {
    return Remains { rings, coasts: List.filled_by(rings.size, at => whole_coast(rings[at], at)) }
  }

  var kept = List<Ring>(), coasts = List<Coast>(), shores = List<Shore>()
  for number, trace in traces_of(rings) {
    ring = rings[number]
    if not ring.is_hole and not trace.is_trimmed {
      kept.push(ring)
      coasts.push(whole_coast(ring, number))
    } else if trace.decides {
      kept.push(ring)
      shores.extend(trace.shores)
    }
  }

  // Without an erased outline, its hole may have nothing to erase.
  if kept.size < rings.size { return remains(kept) }

  // Where the search starts can depend on the first corner, so the coasts keep the file's order.
  Remains { rings: kept, coasts: (coasts + joined(shores)).sorted_by(coast => coast.ring) }
}

// Marks each outline that has land beside this edge.
fn mark_land_beside(layers: Layers, edge: Edge, edit is_kept: [Bool]) {
  // Every patch is beside some edge that has width, so the others needn't be followed.
  if edge.span.width == 0 { return }

  sides.each_piece(layers, edge, (_, _, stacks) => {
    for stack in stacks {
      for outline in stack.outlines {
        if stack.eraser_of(outline) is none { is_kept[outline] = true }
      }
    }
  })
}

// Leaves out each polygon or typed outline that covers no land, since it encloses nothing or is all
// erased. One that has any land, however thin, is kept just as it is.
pub fn with_land(take rings: List<Ring>) -> List<Ring> {
  layers = Layers.new(rings)
  var is_kept = rings.map(ring => ring.is_hole)

  // An outline's first edge usually settles it.
  for number in 0..rings.size {
    for edge in edges.of(rings[number..number + 1]) {
      if is_kept[number] { break }
      mark_land_beside(layers, edge, edit is_kept)
    }
  }

  if not is_kept.has(false) { return rings }

  // Holes may have left land in the middle of an outline, away from its own edges.
  for edge in edges.of(rings.filter(ring => ring.is_hole)) {
    mark_land_beside(layers, edge, edit is_kept)
  }

  // A polygon's rings stay or go together. It has two outlines if it overlaps itself on the globe.
  var polygons = Set<Size>(), kept = List<Ring>()
  for number, ring in rings {
    if not ring.is_hole and is_kept[number] and ring.polygon is some(polygon) {
      polygons.add(polygon)
    }
  }

  for number, ring in take rings {
    if ring.polygon.map(polygon => polygons.has(polygon)) else is_kept[number] { kept.push(ring) }
  }

  kept
}
