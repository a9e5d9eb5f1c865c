// The box that --within gives, and how it erases the land outside it.
import ./extents { Extent }
import ./globe { Latitude, Longitude, Place, full_turn, half_turn, quarter_turn }
import ./overlaps
import ./rings { Ring }
import ./span { Span, eastward }

// Unlike an Extent, it leaves out its sides, since a ring that only touches it has no land there.
pub data Bounds { span: Span, south: Latitude, north: Latitude }

pub table Problem  | message: Str {
  not_four_numbers | "expected WEST,SOUTH,EAST,NORTH in degrees, such as -10,35,30,60"
  bad_longitude    | "WEST and EAST are from -180 to 180"
  bad_latitude     | "SOUTH and NORTH are from -90 to 90"
  no_width         | "the box has no width (to keep every longitude, go from -180 to 180)"
  no_height        | "SOUTH has to be below NORTH"
}

fn parse_angle(text: Str, limit: F64, beyond: Problem) -> Int {
  degrees = text.trim().to_float() else fail Problem.not_four_numbers
  if not (degrees.abs() <= limit) { fail beyond }

  globe.from_degrees(degrees)
}

pub fn parse(text: Str) -> Bounds {
  parts = text.split(',').list()
  if parts.size != 4 { fail Problem.not_four_numbers }

  west = parse_angle(parts[0], 180.0, :bad_longitude)
  south = parse_angle(parts[1], 90.0, :bad_latitude)
  east = parse_angle(parts[2], 180.0, :bad_longitude)
  north = parse_angle(parts[3], 90.0, :bad_latitude)
  width = if east >= west { east - west } else { east - west + full_turn }
  if width == 0 { fail Problem.no_width }
  if south >= north { fail Problem.no_height }

  Bounds { span: Span { west: globe.meridian(west), width }, south, north }
}

fn Bounds.has(self, place: Place) -> Bool {
  @south < place.latitude < @north and 0 < eastward(@span.west, place.longitude) < @span.width
}

// A ring that runs along the box's sides from within loses nothing, so it's still covered.
fn Bounds.covers(self, extent: Extent) -> Bool {
  other = extent.span()
  @south <= extent.south
    and extent.north <= @north
    and (@span.circles_globe() or eastward(@span.west, other.west) + other.width <= @span.width)
}

fn Bounds.overlaps(self, extent: Extent) -> Bool {
  other = extent.span()
  @south < extent.north
    and extent.south < @north
    and (eastward(@span.west, other.west) < @span.width
      or eastward(other.west, @span.west) < other.width)
}

fn rectangle(west: Longitude, east: Longitude, south: Latitude, north: Latitude) -> List<Place> {
  corners: List<(Latitude, Longitude)> = [
    (south, west),
    (south, east),
    (north, east),
    (north, west),
  ]
  corners.map(((latitude, longitude)) => Place { latitude, longitude })
}

fn hole(west: Longitude, east: Longitude, south: Latitude, north: Latitude) -> Ring {
  Ring { is_hole: true, corners: rectangle(west, east, south, north) }
}

// Returns the distances from the box's west side at which one rectangle ends and the next begins,
// within the box and then on round the globe. They leave none as wide as half a turn, and put no
// needless corner on a narrower box's sides.
fn Bounds.joints(self) -> List<Int> {
  var joints = List<Int>()
  for (from, width) in [(0, @span.width), (@span.width, full_turn - @span.width)] {
    joints.push(from)
    if width >= half_turn { joints.extend([from + width / 3, from + width * 2 / 3]) }
  }

  joints
}

// Returns the corners of rings that between them hold just the box.
fn Bounds.rectangles(self) -> List<List<Place>> {
  meridians = @joints().filter(joint => joint <= @span.width).map(joint => @span.meridian_at(joint))
  List.filled_by(meridians.size - 1, at => {
    rectangle(meridians[at], meridians[at + 1], @south, @north)
  })
}

// Returns holes that cover all of these longitudes but the box. Holes that went round the globe
// would leave an index of edges with few bands for a small, detailed region.
fn Bounds.holes_across(self, land: Span) -> List<Ring> {
  whole = if land.circles_globe() { Span { west: @span.west, width: full_turn } } else { land }
  var breaks = @joints().map(joint => eastward(whole.west, @span.meridian_at(joint)))
  breaks.retain(distance => distance < whole.width)
  breaks.extend([0, whole.width])
  breaks.sort()
  breaks.dedup()

  var holes = List<Ring>()
  for at in 1..breaks.size {
    (west, east) = (whole.meridian_at(breaks[at - 1]), whole.meridian_at(breaks[at]))
    if eastward(@span.west, west) >= @span.width {
      holes.push(hole(west, east, -quarter_turn, quarter_turn))
      continue
    }

    if @south > -quarter_turn { holes.push(hole(west, east, -quarter_turn, @south)) }
    if @north < quarter_turn { holes.push(hole(west, east, @north, quarter_turn)) }
  }

  holes
}

// Returns false only if the ring holds nothing in the box. The quick tests come first.
fn Bounds.is_reached_by(self, ring: Ring) -> Bool {
  extent = Extent.of_ring(ring.corners)
  if @covers(extent) { return true }
  if not @overlaps(extent) { return false }
  if ring.corners.any(corner => @has(corner)) { return true }

  // A ring along one meridian has no area to share, but by now it's known to meet the box.
  extent.span().width == 0 or overlaps.shares_area(ring.corners, @rectangles())
}

// Rings that hold just the land that's in a box. The last `box_holes` of them are holes that the
// box added.
pub data Boxed { rings: List<Ring>, box_holes: Size = 0 }

// If the box cuts no outline it adds no hole, so the rings inside it count exactly as they would by
// themselves.
pub fn Bounds.trim(self, take rings: List<Ring>) -> Boxed {
  rings.retain(ring => @is_reached_by(ring))
  extents = rings.filter_map(ring => if ring.is_hole { none } else { Extent.of_ring(ring.corners) })
  if extents.all(extent => @covers(extent)) { return Boxed { rings } }

  // A margin covers an edge that runs along either end of the land's span.
  land = span.around(extents.map(extent => extent.span()))
  holes = @holes_across(Span { west: land.meridian_at(-1), width: land.width + 2 })
  Boxed { box_holes: holes.size, rings: rings + holes }
}
