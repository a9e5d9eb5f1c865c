// Ranges of latitude and longitude, and a tree that finds those near a place without trying them
// all.
import ./globe { Latitude, Place, full_turn }
import ./poles
import ./rings { unwound_longitudes }
import ./span { Span }

// How far something reaches. It includes its sides, so that a search misses nothing that only
// touches it. The longitudes may be any number of turns past the date line.
pub data Extent { west: Int, east: Int, south: Latitude, north: Latitude }

pub fn Extent.at(latitude: Latitude, longitude: Int) -> Extent {
  Extent { west: longitude, east: longitude, south: latitude, north: latitude }
}

// Returns the extent of a ring's edges, and of all that it holds.
pub fn Extent.of_ring(corners: [Place]) -> Extent {
  longitudes = unwound_longitudes(corners)
  var extent = Extent.at(poles.held_by(corners) else corners[0].latitude, longitudes[corners.size])
  for at, corner in corners {
    extent = extent.joined(Extent.at(corner.latitude, longitudes[at]))
  }

  extent
}

fn Extent.width(self) -> Int { @east - @west }

fn Extent.height(self) -> Int { @north - @south }

pub fn Extent.span(self) -> Span {
  Span { west: globe.meridian(@west), width: min(@width(), full_turn) }
}

pub fn Extent.has_meridian(self, longitude: Int) -> Bool {
  (longitude - @west).floor_mod(full_turn) <= @width()
}

pub fn Extent.meets(self, other: Extent) -> Bool {
  @south <= other.north
    and other.south <= @north
    and (@has_meridian(other.west) or other.has_meridian(@west))
}

pub fn Extent.joined(self, other: Extent) -> Extent {
  Extent {
    west: min(@west, other.west),
    east: max(@east, other.east),
    south: min(@south, other.south),
    north: max(@north, other.north),
  }
}

// Some of the extents that a tree was given. `first` and `last` are their lowest and highest
// numbers.
pub data Group { extent: Extent, first: Size, last: Size }

pub fn Group.is_single(self) -> Bool { @first == @last }

// A group is followed by its two halves, and theirs, up to the node at `after`.
data Node { group: Group, after: Size }

pub type Tree { nodes: List<Node> }

// Each group has every number from its first to its last. That suits extents that join end to end.
pub fn Tree.in_order(extents: [Extent]) -> Tree {
  Tree.arranged(extents, (edit _) => {})
}

// Each group's extents lie together, whatever their order.
pub fn Tree.by_place(extents: [Extent]) -> Tree {
  Tree.arranged(extents, (edit numbers) => line_up(extents, edit numbers))
}

// Sorts them to be halved along a meridian or a parallel, whichever passes through fewer on
// average.
fn line_up(extents: [Extent], edit numbers: [Size]) {
  var whole = extents[numbers[0]], widths = 0.0, heights = 0.0
  for number in numbers {
    whole = whole.joined(extents[number])
    widths += F64(extents[number].width() + 1)
    heights += F64(extents[number].height() + 1)
  }

  if widths / F64(whole.width() + 1) <= heights / F64(whole.height() + 1) {
    numbers.sort_by_int(it => extents[it].west + extents[it].east)
  } else {
    numbers.sort_by_int(it => extents[it].south + extents[it].north)
  }
}

fn Tree.arranged(extents: [Extent], arrange: fn(edit [Size])) -> Tree {
  var tree = Tree { nodes: [] }, numbers = List.filled_by(extents.size, at => Size(at))
  tree.nodes.reserve(2 * extents.size)
  if not extents.is_empty() { _ = tree.add(extents, edit numbers, arrange) }
  tree
}

fn Tree.add(edit self, extents: [Extent], edit numbers: [Size], arrange: fn(edit [Size])) -> Group {
  (at, any_one) = (@nodes.size, numbers[0])
  var group = Group { extent: extents[any_one], first: any_one, last: any_one }
  @nodes.push(Node { group, after: at + 1 })
  if numbers.size == 1 { return group }

  // The half with the highest number goes first, so that `last_meeting` can often skip the other.
  arrange(edit numbers)
  half = numbers.size.ceil_div(2)
  if numbers.find_max_by(it => it) is some(highest) and highest >= half { numbers.reverse() }

  one = @add(extents, edit numbers[..half], arrange)
  other = @add(extents, edit numbers[half..], arrange)
  group = Group {
    extent: one.extent.joined(other.extent),
    first: min(one.first, other.first),
    last: max(one.last, other.last),
  }

  @nodes[at] = Node { group, after: @nodes.size }
  group
}

// Visits the group of all the extents, and then both halves of each group for which `should_split`
// returns true.
pub fn Tree.walk(self, should_split: fn(Group) -> Bool) {
  var at = 0
  while @nodes.get(at) is some(node) {
    at = if should_split(node.group) { at + 1 } else { node.after }
  }
}

// Visits the number of each extent that meets this one, in no particular order.
pub fn Tree.each_meeting(self, extent: Extent, visit: fn(Size)) {
  @walk(group => {
    if not group.extent.meets(extent) { return false }
    if group.is_single() { visit(group.first) }
    true
  })
}

// Returns the highest number below `end` whose extent meets this one, and that `is_wanted`.
pub fn Tree.last_meeting(self, extent: Extent, end: Size, is_wanted: fn(Size) -> Bool) -> Size? {
  var found: Size? = none
  @walk(group => {
    if group.first >= end or (found is some(best) and group.last < best) { return false }
    if not group.extent.meets(extent) { return false }
    if group.is_single() and is_wanted(group.first) { found = group.first }
    true
  })

  found
}
