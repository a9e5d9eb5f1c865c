// A ring, arranged so that a question about one place looks only at the edges that are near it.
import ./edges { Edge }
import ./extents { Extent, Group, Tree }
import ./globe { Longitude, Place, full_turn, quarter_turn }
import ./poles
import ./rings { corner_after, unwound_longitudes }

// A chain is some edges in a row. It's quicker to try this many than to search among them.
const edges_per_chain = 8

pub type Loop {
  pub readonly extent: Extent,  // of its edges, and of all that it holds
  pub readonly holds_north_pole: Bool,
  pub readonly edges: List<Edge>,  // in order, from the first corner
  joints: List<Int>,  // the longitudes where chains begin and end, with no jump at the date line
  chains: Tree,
}

pub fn Loop.new(corners: [Place], ring: Size) -> Loop {
  longitudes = unwound_longitudes(corners)
  var all = List<Edge>(), chains = List<Extent>(), joints = List<Int>()
  for at, from in corners {
    if at % edges_per_chain == 0 {
      joints.push(longitudes[at])
      chains.push(Extent.at(from.latitude, longitudes[at]))
    }

    to = corner_after(corners, at)
    all.push(Edge.between(from, to, ring))
    edit chain = chains[at / edges_per_chain]
    chain = chain.joined(Extent.at(to.latitude, longitudes[at + 1]))
  }

  joints.push(longitudes[corners.size])
  Loop {
    extent: Extent.of_ring(corners),
    holds_north_pole: poles.held_by(corners) == quarter_turn,
    edges: all,
    joints,
    chains: Tree.in_order(chains),
  }
}

fn Loop.chain(self, number: Size) -> [Edge] {
  @edges[number * edges_per_chain..].first_items(edges_per_chain)
}

// Returns whether these chains cross the meridian an odd number of times, which depends only on
// where they begin and end.
fn Loop.crosses_oddly(self, group: Group, meridian: Longitude) -> Bool {
  (from, to) = (@joints[group.first] - meridian - 1, @joints[group.last + 1] - meridian - 1)
  (to.floor_div(full_turn) - from.floor_div(full_turn)) % 2 != 0
}

// Returns whether the ring holds a point that's at this place, or infinitely close to it.
// `is_north` says whether a nearby edge crosses the place's meridian north of that point.
pub fn Loop.holds(self, place: Place, is_north: fn(Edge) -> Bool) -> Bool {
  var is_within = @holds_north_pole
  @chains.walk(group => {
    extent = group.extent
    if extent.north < place.latitude or not extent.has_meridian(place.longitude) { return false }

    if extent.south > place.latitude {
      if @crosses_oddly(group, place.longitude) { is_within = not is_within }
      return false
    }

    if group.is_single() and @chain(group.first).count(is_north) % 2 != 0 {
      is_within = not is_within
    }

    true
  })

  is_within
}

// Visits each edge whose extent meets this one.
pub fn Loop.each_edge_near(self, extent: Extent, visit: fn(Edge)) {
  @chains.each_meeting(extent, number => {
    for edge in @chain(number) {
      if edge.extent().meets(extent) { visit(edge) }
    }
  })
}
