test "the scale goes up in round percentages, from below the best map's error" {
  expect Scale.new(:area, 0.006).steps.map(step => (step.expm1() * 100.0).round_to(9))
    == [0.2, 0.5, 1.0, 2.0, 5.0, 10.0, 20.0, 50.0]
  expect Scale.new(:area, 0.0).steps[0] > 0.0
}

test "a tint shows the kind of error and its size" {
  scale = Scale.new(:area, 0.006)
  expect scale.tint(Stretch.uniform(1.0), 0.0).depth == 0
  expect scale.tint(Stretch.uniform(3.0), (9.0).ln()).depth == 0
  expect scale.tint(Stretch.uniform(1.015), 0.0) == Tint { fault: :enlarged, depth: 4 }
  expect scale.tint(Stretch.uniform(1.0 / 1.015), 0.0) == Tint { fault: :shrunk, depth: 4 }
  expect scale.tint(Stretch.along_axes(1.015, 1.0 / 1.015), 0.0)
    == Tint { fault: :squashed, depth: 2 }
  expect scale.tint(Stretch { most: 1.0, least: each(0.0, -1e-9) }, 0.0).depth == deepest
}

test "a deeper tint is darker" {
  (fault, depth, is_inside) = (each(Fault.all), each(0..deepest), each(true, false))
  expect Tint { fault, depth: depth + 1 }.color(false, is_inside).to_oklab().0
    < Tint { fault, depth }.color(false, is_inside).to_oklab().0
}

fn chroma(color: Color) -> F64 { color.to_oklab().1.hypot(color.to_oklab().2) }

test "a tint is faded outside the region, and darker on a dark square" {
  (tint, either) = (Tint { fault: each(Fault.all), depth: each(1..=deepest) }, each(true, false))
  expect chroma(tint.color(either, is_inside: false)) < chroma(tint.color(either, is_inside: true))
  expect tint.color(true, either).to_oklab().0 < tint.color(false, either).to_oklab().0
}

test "too large is red, too small is blue, and out of shape is purple" {
  depth = each(1..=deepest)
  [large, small, squashed] = [Fault.enlarged, :shrunk, :squashed].map(
    fault => Tint { fault, depth }.color(false, true)
  ) else panic("there are three")
  expect large.red() > large.green() > large.blue()
  expect small.blue() > small.green() > small.red()
  expect min(squashed.red(), squashed.blue()) > squashed.green()
}
