test "the scale goes up in round percentages, from below the best map's error" {
  expect Scale.new(:area, 0.006).steps.map(step => (step.expm1() * 100.0).round_to(9))
    == [0.2, 0.5, 1.0, 2.0, 5.0, 10.0, 20.0, 50.0]
  expect Scale.new(:area, 0.0).steps[0] > 0.0
}

test "a tint shows the kind of error and its size" {
  scale = Scale.new(:area, 0.006)
  expect scale.tint(Stretch.uniform(1.0), 0.0).depth == 0
  expect scale.tint(Stretch.uniform(3.0), (9.0).ln()).depth == 0
  expect scale.tint(Stretch.uniform(1.015), 0.0) == Tint { fault: :enlarged, depth: 4 }
  expect scale.tint(Stretch.uniform(1.0 / 1.015), 0.0) == Tint { fault: :shrunk, depth: 4 }
  expect scale.tint(Stretch.along_axes(1.015, 1.0 / 1.015), 0.0)
    == Tint { fault: :squashed, depth: 2 }
  expect scale.tint(Stretch { most: 1.0, least: each(0.0, -1e-9) }, 0.0).depth == deepest
}

test "a deeper tint is darker" {
  (fault, depth, is_inside) = (each(Fault.all), each(0..deepest), each(true, false))
  expect Tint { fault, depth: depth + 1 }.color(false, is_inside).to_oklab().0
    < Tint { fault, depth }.color(false, is_inside).to_oklab().0
}
