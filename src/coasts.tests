// Few places, so that shores often meet, fork and repeat.
type Spot = Int where 0 <= it <= 5

fn spots(one: Place, other: Place) -> (Int, Int) {
  (min(one.longitude, other.longitude), max(one.longitude, other.longitude))
}

test "joining keeps each shore once" (ends: List<(Spot, Spot)>) {
  shores = ends.map(((from, to)) => Shore {
    ring: 0,
    from: Place { latitude: 0, longitude: from },
    to: Place { latitude: 0, longitude: to },
  })

  found = joined(shores).flat_map(coast => {
    List.filled_by(coast.corners.size - 1, at => spots(coast.corners[at], coast.corners[at + 1]))
  })

  expect found.sorted() == shores.map(it => spots(it.from, it.to)).sorted()
}
