import ./globe { degree }
import ./helpers { GridRing, box, cap, place, region_within, rings_of }
import ./outlines

// Returns the pieces of the first ring's first edge: their ends, and the holes on each side.
fn first_edge(text: Str) -> List<((Place, Place), List<List<Size>>)> {
  rings = outlines.parse(text)
  edge = edges.of(rings)[0]
  var pieces = List<((Place, Place), List<List<Size>>)>()
  each_piece(Layers.new(rings), edge, (from, to, sides) => {
    holes = sides.map(side => side.holes.map(hole => hole.ring))
    pieces.push(((place_along(edge, from), place_along(edge, to)), holes))
  })

  pieces
}

test "an edge is split by holes that cross it or run along it, over the date line" {
  holes = box(-5.0, 5.0, 175.0, 180.0, "hole") + box(0.0, 5.0, 180.0, 185.0, "hole")
  expect first_edge("outline\n0 170\n0 -170\n9 180\n" + holes) == [
    ((place(0.0, 170.0), place(0.0, 175.0)), [[], []]),
    ((place(0.0, 175.0), place(0.0, 180.0)), [[1], [1]]),
    ((place(0.0, 180.0), place(0.0, 185.0)), [[2], []]),
    ((place(0.0, 185.0), place(0.0, 190.0)), [[], []]),
  ]
}

test "a piece that's shorter than a millionth of a degree is found, and rounded west" {
  // The hole's tip is a millionth of a degree across the edge.
  pieces = first_edge("outline\n0 0\n0 10\n-5 5\nhole\n-0.000001 5\n60 4\n60 6")
  expect pieces.size == 3
  expect pieces[1] == ((place(0.0, 4.999999), place(0.0, 5.0)), [[1], [1]])
}

test "an edge along a pole has one side" {
  pole = each(-90.0, 90.0)
  expect first_edge("outline\n{pole} 0\n{pole} 10\n0 5\n" + cap(pole * 0.5, "hole"))
    == [((place(pole, 0.0), place(pole, 10.0)), [[1]])]
}

// Returns a place some five millionths of a degree from an edge. `hand` is 1 on its left.
fn place_beside(edge: Edge, share: F64, hand: F64) -> Place {
  (east, north) = (F64(edge.span.width), F64(edge.east_latitude - edge.west_latitude))
  aside = 5.0 * hand / east.hypot(north)
  place(
    (F64(edge.west_latitude) + north * share + east * aside) / F64(degree),
    (F64(edge.span.west) + east * share - north * aside) / F64(degree),
  )
}

test "each side of each piece has the rings that hold the places beside it" (
  first: GridRing,
  rest: List<GridRing>,
  turn: Longitude,
) {
  set_time_limit(120s)
  rings = rings_of(first, rest.first_items(3), turn)
  (layers, alone) = (Layers.new(rings), rings.map(region_within))
  for edge in edges.of(rings) {
    if edge.west_end() == edge.east_end() { continue }

    hands = match (edge.west_latitude / degree, edge.east_latitude / degree) {
      (90, 90) => copy [-1.0][..]
      (-90, -90) => copy [1.0][..]
      else => copy [1.0, -1.0][..]
    }

    each_piece(layers, edge, (from, to, sides) => {
      (start, end) = (F64(from.part) / F64(from.whole), F64(to.part) / F64(to.whole))
      expect start < end and sides.size == hands.size

      // Beside a shorter piece, the places could be beyond another edge.
      if end - start < 0.02 { return }
      for side, hand in hands {
        for share in [0.1, 0.5, 0.9] {
          beside = place_beside(edge, start + (end - start) * share, hand)
          around = List.filled_by(rings.size, at => at).filter(at => alone[at].contains(beside))
          expect sides[side].outlines == around.filter(at => not rings[at].is_hole)
          expect sides[side].holes.map(hole => hole.ring) == around.filter(at => rings[at].is_hole)
        }
      }
    })
  }
}
