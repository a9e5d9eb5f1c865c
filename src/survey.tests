import ./helpers { box, cap, place, survey_of }

test "the middle of a region across the date line is on the date line" {
  fiji = survey_of(box(-20.0, -14.0, 177.0, 183.0))
  expect fiji.middle().longitude == -half_turn
  expect globe.degrees(fiji.middle().latitude).is_near(-17.0, 0.1)
  expect globe.offset(fiji.centroid().longitude, -half_turn).abs() < 100
  expect globe.degrees(fiji.spread()).is_near(6.0 / (12.0).sqrt(), 0.01)
}

test "a cap is centered on its pole, and reaches only that one" {
  antarctic = survey_of(cap(-60.0))
  expect antarctic.centroid().latitude < -89_990_000
  expect antarctic.reaches_pole(-quarter_turn) and not antarctic.reaches_pole(quarter_turn)
  expect antarctic.is_within(30.1, place(-90.0, 0.0))
  expect not antarctic.is_within(29.9, place(-90.0, 0.0))
  expect not antarctic.is_within(179.0, place(90.0, 0.0))
}

test "a corner can reach a pole, and a hole can keep the region from it" {
  expect survey_of(box(80.0, 90.0, 0.0, 10.0)).reaches_pole(quarter_turn)
  expect not survey_of(cap(60.0) + cap(80.0, "hole")).reaches_pole(quarter_turn)
}

test "a hole adds nothing to a region's reach where it sticks out, or where it clears a pole" {
  bitten = survey_of(box(0.0, 10.0, 0.0, 10.0) + box(5.0, 90.0, 5.0, 60.0, "hole"))
  expect bitten.is_within(8.0, place(5.0, 5.0)) and not bitten.reaches_pole(quarter_turn)
  expect not survey_of(cap(-60.0) + box(-90.0, -80.0, -180.0, 180.0, "hole"))
    .reaches_pole(-quarter_turn)
  expect not survey_of(cap(60.0) + box(80.0, 90.0, -180.0, 180.0, "hole"))
    .reaches_pole(quarter_turn)
}

test "the middle of a long edge counts toward a region's reach" {
  strip = survey_of("outline\n0 100\n0 -100\n1 -100\n1 100")
  expect strip.is_within(170.0, place(20.0, 0.0))
  expect not strip.is_within(150.0, place(20.0, 0.0))
}

test "rings that enclose nothing have no survey" {
  expect of(outlines.parse("outline\n0 0\n1 1\n0 0")) is none
}
