import ./globe { degree }
import ./helpers { place }

test "an edge crosses the date line, and not the rest of the globe" {
  edge = Edge.between(place(20.0, -170.0), place(0.0, 170.0), 0)
  expect edge.crossing(-180 * degree) == 10 * degree
  expect edge.crossing(170 * degree) == 0
  expect edge.crossing(-170 * degree) is none
  expect edge.crossing(0) is none
}

test "the index finds each crossing once" (first: Place, rest: List<Place>, anywhere: Longitude) {
  corners = [first] + rest
  edges =
    List.filled_by(corners.size, at => { Edge.between(corners[at], corner_after(corners, at), at) })

  index = Index.new(edges)

  beside_corners = corners.flat_map(corner => {
    [-1, 0, 1].map(nudge => globe.meridian(corner.longitude + nudge))
  })

  for longitude in beside_corners + [anywhere] {
    expect index.near(longitude).filter(edge => edge.crossing(longitude) is not none)
      == edges.filter(edge => edge.crossing(longitude) is not none)
  }
}
