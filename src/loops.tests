import ./globe { degree }
import ./helpers { GridRing, rings_of }
import ./rings { Ring }

fn is_north_of(edge: Edge, place: Place) -> Bool {
  edge.crossing(place.longitude) is some(latitude) and latitude > place.latitude
}

test "a loop answers as trying every edge would, even on an edge or a corner" (
  parts: [GridRing; 6],
  turn: Longitude,
) {
  set_time_limit(120s)
  corners = rings_of(parts[0], parts[1..], turn).flat_map(ring => ring.corners)
  (found, all) = (Loop.new(corners, 0), edges.of([Ring { corners }]))
  for at in 0..24 * 30 {
    place = Place {
      latitude: (at / 30 - 12) * 15 * degree / 2,
      longitude: globe.meridian(at % 30 * 12 * degree + turn),
    }

    is_within = found.holds_north_pole != (all.count(edge => is_north_of(edge, place)) % 2 != 0)
    expect found.holds(place, edge => is_north_of(edge, place)) == is_within

    point = Extent.at(place.latitude, place.longitude)
    if is_within { expect found.extent.meets(point) }

    var near = 0
    found.each_edge_near(point, _ => near += 1)
    expect near == all.count(edge => edge.extent().meets(point))
  }
}
