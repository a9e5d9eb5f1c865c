import ./globe { degree }

fn part(west: Int, width: Int) -> Span {
  Span { west: globe.meridian(west * degree), width: width * degree }
}

test "islands on both sides of the date line make one narrow span" {
  fiji = around([part(-179, 1), part(177, 2)])
  expect fiji == part(177, 5)
  expect fiji.middle() == 179_500_000
  expect fiji.stays_whole_around(-half_turn)
  expect not fiji.stays_whole_around(0)
}

test "a part that crosses the date line hides the gaps beneath it" {
  expect around([part(170, 170), part(-170, 1), part(-30, 100), part(80, 85)]) == part(80, 350)
}

test "parts that meet all the way round leave no center that keeps them whole" (center: Longitude) {
  belt = around([part(10, 120), part(130, 120), part(250, 120)])
  expect belt.circles_globe()
  expect not belt.stays_whole_around(center)
}

type Degrees = Int where 0 <= it < 360
type Width = Int where 0 <= it < 180

test "no span that holds the parts is narrower" (
  first: (Degrees, Width),
  rest: List<(Degrees, Width)>,
) {
  pairs = [first] + rest
  widths = List.filled_by(360, start => {
    pairs.map(((west, width)) => (west - start).floor_mod(360) + width).max() else 0
  })

  narrowest = min(widths.min() else 0, 360)
  expect around(pairs.map(((west, width)) => part(west, width))).width == narrowest * degree
}
