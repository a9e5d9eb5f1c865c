import ./helpers { Block, GridRing, box, cap, place, rings_of, survey_from, survey_of }
import ./outlines
import ./rings { Ring }
import ./span { eastward }

test "the middle of a region across the date line is on the date line" {
  fiji = survey_of(box(-20.0, -14.0, 177.0, 183.0))
  expect fiji.middle().longitude == -half_turn
  expect globe.degrees(fiji.middle().latitude).is_near(-17.0, 0.1)
  expect globe.offset(fiji.centroid().longitude, -half_turn).abs() < 100
  expect globe.degrees(fiji.spread()).is_near(6.0 / (12.0).sqrt(), 0.01)
}

test "a cap is centered on its pole, and reaches only that one" {
  antarctic = survey_of(cap(-60.0))
  expect antarctic.centroid().latitude < -89_990_000
  expect antarctic.reaches_pole(-quarter_turn) and not antarctic.reaches_pole(quarter_turn)
  expect antarctic.is_within(30.1, place(-90.0, 0.0))
  expect not antarctic.is_within(29.9, place(-90.0, 0.0))
  expect not antarctic.is_within(179.0, place(90.0, 0.0))
}

test "a corner can reach a pole, and a hole can keep the region from it" {
  expect survey_of(box(80.0, 90.0, 0.0, 10.0)).reaches_pole(quarter_turn)
  expect not survey_of(cap(60.0) + cap(80.0, "hole")).reaches_pole(quarter_turn)
}

test "a hole adds nothing to a region's reach where it sticks out, or where it clears a pole" {
  bitten = survey_of(box(0.0, 10.0, 0.0, 10.0) + box(5.0, 90.0, 5.0, 60.0, "hole"))
  expect bitten.is_within(8.0, place(5.0, 5.0)) and not bitten.reaches_pole(quarter_turn)
  expect not survey_of(cap(-60.0) + box(-90.0, -80.0, -180.0, 180.0, "hole"))
    .reaches_pole(-quarter_turn)
  expect not survey_of(cap(60.0) + box(80.0, 90.0, -180.0, 180.0, "hole"))
    .reaches_pole(quarter_turn)
}

test "the middle of a long edge counts toward a region's reach" {
  strip = survey_of("outline\n0 100\n0 -100\n1 -100\n1 100")
  expect strip.is_within(170.0, place(20.0, 0.0))
  expect not strip.is_within(150.0, place(20.0, 0.0))
}

test "rings that enclose nothing have no survey" {
  expect survey_from(outlines.parse("outline\n0 0\n1 1\n0 0")) is none
}

// Returns all that a ranking and its pictures are worked out from.
fn findings(rings: [Ring]) -> (span.Span, List<Sample>, List<Place>)? {
  found = try survey_from(rings)
  (found.region.span, found.samples, found.border)
}

// Returns the rings a third as wide, so that they're all within 60° of `middle`.
fn squeezed(rings: [Ring], middle: Int) -> List<Ring> {
  rings.map(ring => Ring {
    ..ring,
    corners: ring.corners.map(it => Place {
      ..it,
      longitude: globe.meridian(middle + it.longitude / 3),
    }),
  })
}

test "an outline and the hole that erases it change nothing, wherever they are in the file" (
  first: GridRing,
  rest: List<GridRing>,
  island: GridRing,
  positions: (u8, u8),
) {
  set_time_limit(120s)
  land = squeezed(rings_of(first, rest.first_items(3)), 0)
  outline = squeezed(rings_of(island, []), half_turn)[0]
  if survey_from([outline]) is none { return }

  hole = Ring { ..each(outline, outlines.parse(box(-90.0, 90.0, 120.0, 240.0))[0]), is_hole: true }
  (one, other) = (positions.0 % (land.size + 1), positions.1 % (land.size + 1))
  var rings = copy land
  rings.insert(max(one, other), hole)
  rings.insert(min(one, other), outline)
  expect findings(rings) == findings(land)
}

// The globe is nine cells high and nine round.
fn cells_box(south: Int, north: Int, west: Int, east: Int, kind: Str = "outline") -> Text {
  box(F64(south * 20 - 90), F64(north * 20 - 90), F64(west * 40 - 340), F64(east * 40 - 340), kind)
}

test "trimmed land reaches just as far as the same land drawn directly" (
  first: Block,
  rest: List<Block>,
  center: Place,
) {
  set_time_limit(120s)
  blocks = ([Block { ..first, is_hole: false }] + rest).filter(it => {
    it.south < 9 and it.west < 9 and it.height > 0 and it.width > 0
  })

  var trimmed = "", direct = ""
  for it in blocks {
    kind = helpers.kind_of(it.is_hole)
    if it.is_hole and trimmed.is_empty() { continue }
    trimmed.add(
      cells_box(it.south, min(it.south + it.height, 9), it.west, it.west + it.width, kind)
    )
  }

  for row in 0..9 {
    for column in 0..9 {
      if helpers.is_land_cell(blocks, row, column) {
        direct.add(cells_box(row, row + 1, column, column + 1))
      }
    }
  }

  if direct.is_empty() {
    expect trimmed.is_empty() or survey_from(outlines.parse(trimmed)) is none
    return
  }

  (found, expected) = (survey_of(trimmed), survey_of(direct))
  expect found.region.span == expected.region.span
  for pole in [-quarter_turn, quarter_turn] {
    expect found.reaches_pole(pole) == expected.reaches_pole(pole)
  }

  // A border's places are up to a degree apart, so each may fall half a degree short.
  for degrees in 10..180 by 10 {
    if expected.is_within(F64(degrees), center) {
      expect found.is_within(F64(degrees) + 0.5, center)
    }

    if found.is_within(F64(degrees), center) {
      expect expected.is_within(F64(degrees) + 0.5, center)
    }
  }
}

type Thickness = Int where 1 <= it <= 100  // in millionths of a degree
type Cut = Int where 1 <= it <= 169        // in degrees

test "a slanting sliver counts as far as it goes, however thin" (
  thickness: Thickness,
  cut: Cut,
  west: Longitude,
) {
  set_time_limit(120s)

  // The hole's south side crosses the outline's at `cut`, and leaves a long, thin triangle.
  (outline, hole) = (
    [(0, 0), (17 * degree, 170 * degree), (40 * degree, 0)],
    [
      (thickness, 0),
      (cut * degree / 10, cut * degree),
      (0, 175 * degree),
      (80 * degree, 175 * degree),
      (80 * degree, 0),
    ],
  )
  rings = [(false, copy outline[..]), (true, copy hole[..])].map(((is_hole, corners)) => Ring {
    is_hole,
    corners: corners.map(((latitude, east)) => Place {
      latitude,
      longitude: globe.meridian(west + east),
    }),
  })

  // The thinnest may have no area that sampling finds, so there's an islet to its south.
  islet = outlines.parse(box(-2.0, -1.0, globe.degrees(west), globe.degrees(west + degree)))
  found = survey_from(rings + islet) else panic("the islet has no area")
  expect found.region.span == span.Span { west, width: cut * degree }
  expect found.border.map(it => eastward(west, it.longitude)).max() == cut * degree
  expect found.border.map(it => it.latitude).max() == cut * degree / 10
}

test "a lone sliver that's too thin to measure has no survey, whether it's trimmed or drawn so" {
  trimmed = "outline\n0 0\n17 170\n40 0\nhole\n0.000001 0\n3.2 32\n0 175\n80 175\n80 0\n"
  expect survey_from(outlines.parse(each(trimmed, "outline\n0 0\n3.2 32\n0.000001 0\n"))) is none
  expect survey_of(trimmed + box(-2.0, -1.0, 0.0, 1.0)).region.span.width == 32 * degree
}
