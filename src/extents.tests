import ./globe { degree }
import ./helpers { place }

test "a ring's extent goes on past the date line, and up to a pole that it holds" {
  across = Extent.of_ring([place(5.0, -170.0), place(-5.0, 170.0), place(9.0, 180.0)])
  expect across
    == Extent { west: -190 * degree, east: -170 * degree, south: -5 * degree, north: 9 * degree }
  expect across.span() == Span { west: 170 * degree, width: 20 * degree }

  polar = Extent.of_ring([place(60.0, 0.0), place(70.0, 120.0), place(60.0, -120.0)])
  expect polar == Extent { west: 0, east: full_turn, south: 60 * degree, north: 90 * degree }
  expect polar.span().circles_globe()
}

// On a coarse grid, so that extents often touch, and may be past the date line.
type Column = Int where -12 <= it <= 12
type Row = Int where -4 <= it <= 4
data GridExtent { columns: (Column, Column), rows: (Row, Row) }

fn GridExtent.extent(self) -> Extent {
  Extent.at(@rows.0 * 20 * degree, @columns.0 * 45 * degree)
    .joined(Extent.at(@rows.1 * 20 * degree, (@columns.0 + @columns.1 / 2) * 45 * degree))
}

// A plain model, which tries every turn.
fn touch(one: Extent, other: Extent) -> Bool {
  max(one.south, other.south) <= min(one.north, other.north)
    and List.filled_by(11, turns => (turns - 5) * full_turn).any(shift => {
      max(one.west + shift, other.west) <= min(one.east + shift, other.east)
    })
}

test "a tree finds just the extents that meet one" (
  grid: List<GridExtent>,
  wanted: GridExtent,
  end: u8,
) {
  (extents, extent) = (grid.map(it => it.extent()), wanted.extent())
  expected = List.filled_by(extents.size, at => Size(at)).filter(at => touch(extents[at], extent))
  for tree in [Tree.in_order(extents), Tree.by_place(extents)] {
    var found = List<Size>()
    tree.each_meeting(extent, at => found.push(at))
    expect found.sorted() == expected
    expect tree.last_meeting(extent, end, at => at % 3 != 0)
      == expected.filter(at => at < end and at % 3 != 0).last()
  }
}

test "in a tree that's in order, no group skips a number" (grid: List<GridExtent>) {
  var sizes = 0
  Tree.in_order(grid.map(it => it.extent())).walk(group => {
    is_small = group.last - group.first < 4
    if is_small { sizes += group.last - group.first + 1 }
    not is_small
  })

  expect sizes == grid.size
}
