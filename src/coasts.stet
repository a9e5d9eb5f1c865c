// The lines that go round the land, and how they're put together from parts of the rings' edges.
import ./edges { Edge }
import ./globe { Place }
import ./rings { Ring }
import ./sides { Share, place_along }

// A line that begins along one ring, and may go on along others. Its last corner doesn't join its
// first.
pub data Coast { ring: Size, corners: List<Place> }

pub fn whole_coast(ring: Ring, number: Size) -> Coast {
  Coast { ring: number, corners: ring.corners + [ring.corners[0]] }
}

// A part of an edge that has land beside it.
pub data Shore { ring: Size, from: Place, to: Place }

// The parts of one edge that have land beside them, in order from its west end.
pub data Shoreline { parts: List<(Share, Share)> = [] }

pub fn Shoreline.add(edit self, from: Share, to: Share) {
  if edit @parts.last() is some(part) and part.1 == from {
    part.1 = to
  } else {
    @parts.push((from, to))
  }
}

// Visits the shores in the ring's own direction, in which the edge leaves `corner`.
pub fn Shoreline.each_shore(take self, edge: Edge, corner: Place, visit: fn(Shore)) {
  if edge.west_end() != corner {
    @parts = @parts.reversed().map(((west, east)) => (east, west))
  }

  for (from, to) in @parts {
    visit(Shore { ring: edge.ring, from: place_along(edge, from), to: place_along(edge, to) })
  }
}

// Joins shores end to end, so that an island has one coast whichever rings it was cut from.
pub fn joined(shores: [Shore]) -> List<Coast> {
  var ending_at = Map<Place, List<Size>>()
  for number, shore in shores {
    for end in [shore.from, shore.to] { ending_at.get_or_insert(end, []).push(number) }
  }

  var coasts = List<Coast>(), is_joined = List.filled(shores.size, false)
  for number, first in shores {
    if replace(edit is_joined[number], true) { continue }

    var here = first.to, corners: List<Place> = [first.from, first.to]
    while ending_at.get_or_insert(here, []).pop() is some(next) {
      if replace(edit is_joined[next], true) { continue }

      here = if shores[next].from == here { shores[next].to } else { shores[next].from }
      corners.push(here)
    }

    coasts.push(Coast { ring: first.ring, corners })
  }

  coasts
}
