// The edges of a region's rings, and an index that finds those which cross a meridian.
import ./extents { Extent }
import ./globe { Latitude, Longitude, Place, full_turn }
import ./rings { Ring, corner_after }
import ./span { Span, eastward }

// A line that is straight in latitude and longitude.
pub data Edge { ring: Size, span: Span, west_latitude: Latitude, east_latitude: Latitude }

// Joins two corners the short way round.
pub fn Edge.between(from: Place, to: Place, ring: Size) -> Edge {
  // An edge ends at its corners, and never goes the long way round.
  claim result.span.width <= globe.half_turn
  claim (result.west_end(), result.east_end()) == (from, to)
    or (result.west_end(), result.east_end()) == (to, from)

  offset = globe.offset(from.longitude, to.longitude)
  (west, east) = if offset >= 0 { (from, to) } else { (to, from) }
  Edge {
    ring,
    span: Span { west: west.longitude, width: offset.abs() },
    west_latitude: west.latitude,
    east_latitude: east.latitude,
  }
}

// Returns all the edges, ring by ring.
pub fn of(rings: [Ring]) -> List<Edge> {
  var all = List<Edge>()
  for number, ring in rings {
    for at, corner in ring.corners {
      all.push(Edge.between(corner, corner_after(ring.corners, at), number))
    }
  }

  all
}

pub fn Edge.west_end(self) -> Place { Place { latitude: @west_latitude, longitude: @span.west } }

pub fn Edge.east_end(self) -> Place {
  Place { latitude: @east_latitude, longitude: @span.meridian_at(@span.width) }
}

pub fn Edge.extent(self) -> Extent {
  Extent {
    west: @span.west,
    east: @span.west + @span.width,
    south: min(@west_latitude, @east_latitude),
    north: max(@west_latitude, @east_latitude),
  }
}

// Returns where the edge crosses a meridian. It has its west end and not its east end, so a ring
// that passes through a meridian at a corner crosses it just once.
pub fn Edge.crossing(self, longitude: Longitude) -> Latitude? {
  distance = eastward(@span.west, longitude)
  if distance >= @span.width { return none }

  @west_latitude + (@east_latitude - @west_latitude) * distance / @span.width
}

// The date line is nothing special: an edge crosses at the same latitude however far it and the
// meridian are both turned.
pub proof fn crossing_ignores_date_line(edge: Edge, longitude: Longitude, turn: Longitude) {
  claim edge.crossing(longitude)
    == Edge {
      ..edge,
      span: Span { ..edge.span, west: globe.meridian(edge.span.west + turn) },
    }.crossing(globe.meridian(longitude + turn))
}

// Each band of longitude lists the edges that reach into it, in their original order.
pub type Index { west: Longitude, band_width: Size, bands: List<List<Edge>> }

// The bands are as narrow as they can be while an average edge is listed about this many times.
const bands_per_edge = 4

pub fn Index.new(edges: [Edge]) -> Index {
  if edges.is_empty() { return Index { west: 0, band_width: full_turn, bands: [] } }

  whole = span.around(edges.map(edge => edge.span))
  mean_width = edges.sum(edge => edge.span.width) / edges.size
  band_width = max(mean_width / bands_per_edge, whole.width / edges.size) + 1
  count = min(whole.width, full_turn - 1) / band_width + 1

  var bands = List.filled(count, List<Edge>())
  for edge in edges {
    if edge.span.width == 0 { continue }

    start = eastward(whole.west, edge.span.west)
    end = start + edge.span.width - 1
    first = start / band_width
    last = if end < full_turn { end / band_width } else { count + (end - full_turn) / band_width }

    // An edge that wraps round to the band that it started in is still listed there only once.
    for band in first..=min(last, first + count - 1) { bands[band % count].push(edge) }
  }

  Index { west: whole.west, band_width, bands }
}

// Returns every edge that crosses this meridian, and perhaps some others.
pub fn Index.near(self, longitude: Longitude) -> [Edge] {
  band = eastward(@west, longitude) / @band_width
  if band < @bands.size { @bands[band] } else { [] }
}
