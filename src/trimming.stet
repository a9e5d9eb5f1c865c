// Decides which of the editor's rings have a say, and finds the coasts of the land that they leave.
//
// Two rules leave rings out, and neither can stand in for the other:
// - `with_land` asks of each outline whether it has any land, whatever the other outlines cover. It
//   drops no typed hole, and needs to follow an outline only until it finds some.
// - `remains` asks what the holes change, so it follows every edge, but only if there's a hole. It
//   keeps an outline that no hole reaches, even one with no land. Of the other rings it keeps just
//   those that decide whether some place is land.
import ./bounds { Bounds, Boxed }
import ./coasts { Coast, Shore, Shoreline, joined, whole_coast }
import ./edges { Edge }
import ./layers { Layers }
import ./rings { Ring, has_no_hole }
import ./sides
import ./stacks { Stack }

// The rings hold the same places as those that were given. The coasts go all round those places.
pub data Remains { rings: List<Ring>, coasts: List<Coast> }

// Returns what's left of a file's rings, within the box if there is one.
pub fn land_of(take rings: List<Ring>, within: Bounds?) -> Remains {
  // This comes before the box, so that an outline with no land can't make that cut anything.
  covering = with_land(rings)

  // The box cuts by adding holes, so it comes before the holes erase what they cover.
  boxed = if within is some(box) { box.trim(covering) } else { Boxed { rings: covering } }
  remains(boxed.rings, boxed.box_holes)
}

// Marks each outline that has land beside this edge.
fn mark_land_beside(layers: Layers, edge: Edge, edit is_kept: [Bool]) {
  // Every patch is beside some edge that has width, so the others needn't be followed.
  if edge.span.width == 0 { return }

  sides.each_piece(layers, edge, (_, _, beside) => {
    for stack in beside {
      for outline in stack.outlines {
        if stack.eraser_of(outline) is none { is_kept[outline] = true }
      }
    }
  })
}

// Leaves out each polygon or typed outline that covers no land, since it encloses nothing or is all
// erased. One that has any land, however thin, is kept just as it is.
pub fn with_land(take rings: List<Ring>) -> List<Ring> {
  layers = Layers.new(rings)
  var is_kept = rings.map(ring => ring.is_hole)

  // An outline's first edge usually settles it.
  for number in 0..rings.size {
    for edge in layers.loops[number].edges {
      if is_kept[number] { break }
      mark_land_beside(layers, edge, edit is_kept)
    }
  }

  if not is_kept.has(false) { return rings }

  // Holes may have left land in the middle of an outline, away from its own edges.
  for number, ring in rings {
    if not ring.is_hole { continue }
    for edge in layers.loops[number].edges { mark_land_beside(layers, edge, edit is_kept) }
  }

  // A polygon's rings stay or go together. It has two outlines if it overlaps itself on the globe.
  var polygons = Set<Size>(), kept = List<Ring>()
  for number, ring in rings {
    if not ring.is_hole and is_kept[number] and ring.polygon is some(polygon) {
      polygons.add(polygon)
    }
  }

  for number, ring in take rings {
    if ring.polygon.map(polygon => polygons.has(polygon)) else is_kept[number] { kept.push(ring) }
  }

  kept
}

// What's been seen of one ring, beside all the edges.
data Trace {
  decides: Bool = false,     // that some place is land, or that some land is erased
  is_trimmed: Bool = false,  // a hole that could erase it reaches its edge
  shores: List<Shore> = [],
}

// Marks the rings that make the places beside a piece of an edge land, or that erase their land.
fn mark_deciding_rings(beside: [Stack], edit traces: [Trace]) {
  for stack in beside {
    stack.each_deciding_ring(ring => traces[ring].decides = true)
  }
}

// Marks the box's holes that cover both sides of a piece of an outline. They may erase no land, but
// they're needed to cut off a spike that leaves the box.
fn mark_spike_cutters(beside: [Stack], first_box_hole: Size, edit traces: [Trace]) {
  if not beside.all(stack => stack.holes.last() is some(hole) and hole.ring >= first_box_hole) {
    return
  }

  for stack in beside {
    if stack.holes.last() is some(hole) { traces[hole.ring].decides = true }
  }
}

fn is_beside_eraser(outline: Size, beside: [Stack]) -> Bool {
  beside.any(stack => stack.eraser_of(outline) is not none)
}

// The rings divide the globe into patches, and each patch is beside some edge, so this sees them
// all. Following an edge is the slow part, so it's done once for all that a Trace holds.
fn traces_of(rings: [Ring], first_box_hole: Size) -> List<Trace> {
  layers = Layers.new(rings)
  var traces = List.filled(rings.size, Trace {})
  for number, ring in rings {
    for at, edge in layers.loops[number].edges {
      var shoreline = Shoreline {}
      sides.each_piece(layers, edge, (from, to, beside) => {
        mark_deciding_rings(beside, edit traces)
        if not ring.is_hole { mark_spike_cutters(beside, first_box_hole, edit traces) }
        if is_beside_eraser(number, beside) { traces[number].is_trimmed = true }
        if beside.any(stack => stack.is_land()) { shoreline.add(from, to) }
      })

      shoreline.each_shore(edge, ring.corners[at], shore => traces[number].shores.push(shore))
    }
  }

  traces
}

// Erases what the holes cover. An outline that none reaches is a coast just as it's written, with
// any spikes. Any other has only its shores. The last `box_holes` of the rings came from the box.
pub fn remains(rings: [Ring], box_holes: Size = 0) -> Remains {
  // Without a hole, each outline is a coast, all the way round.
  claim if has_no_hole(rings) {
    result.coasts.size == rings.size and every number, ring in rings {
      result.coasts[number].corners == ring.corners + [ring.corners[0]]
    }
  }

  if rings.all(ring => not ring.is_hole) {
    return Remains { rings, coasts: List.filled_by(rings.size, at => whole_coast(rings[at], at)) }
  }

  first_box_hole = rings.size - box_holes
  var kept = List<Ring>(), coasts = List<Coast>(), shores = List<Shore>(), kept_box_holes: Size = 0
  for number, trace in traces_of(rings, first_box_hole) {
    ring = rings[number]
    if not ring.is_hole and not trace.is_trimmed {
      kept.push(ring)
      coasts.push(whole_coast(ring, number))
    } else if trace.decides {
      kept.push(ring)
      shores.extend(trace.shores)
      if number >= first_box_hole { kept_box_holes += 1 }
    }
  }

  // Without an erased outline, its hole may have nothing to erase.
  if kept.size < rings.size { return remains(kept, kept_box_holes) }

  // Where the search starts can depend on the first corner, so the coasts keep the file's order.
  Remains { rings: kept, coasts: (coasts + joined(shores)).sorted_by(coast => coast.ring) }
}
