// A list of rings, arranged so that a question about a place or an edge looks only at those that
// are near it. Each ring is known by its position in the list.
import ./extents { Extent, Tree }
import ./globe { Place }
import ./loops { Loop }
import ./rings { Ring }
import ./stacks { Role }

pub type Layers {
  pub readonly roles: List<Role>,
  pub readonly loops: List<Loop>,
  tree: Tree,  // of the loops' extents
}

pub fn Layers.new(rings: [Ring]) -> Layers {
  found = List.filled_by(rings.size, at => Loop.new(rings[at].corners, at))
  Layers {
    roles: stacks.roles_of(rings),
    tree: Tree.by_place(found.map(it => it.extent)),
    loops: found,
  }
}

// Visits each ring whose extent meets this one, in no particular order.
pub fn Layers.each_ring_near(self, extent: Extent, visit: fn(Size)) {
  @tree.each_meeting(extent, visit)
}

// Returns the last of the rings before `end` that this place is within.
pub fn Layers.last_holding(self, place: Place, end: Size) -> Size? {
  @tree.last_meeting(Extent.at(place.latitude, place.longitude), end, ring => {
    @loops[ring].holds(place, edge => {
      edge.crossing(place.longitude) is some(latitude) and latitude > place.latitude
    })
  })
}
