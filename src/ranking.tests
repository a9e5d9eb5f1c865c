import ./globe { Place, degree, quarter_turn }
import ./helpers { box, cap, place, survey_of, typed, typed_angles }

fn winner(text: Str, favor: Favor) -> Chart { rank(survey_of(text), favor).entries[0].chart }

fn entry_for(entries: [Entry], projection: Projection) -> Entry {
  entries.first_where(entry => entry.chart.projection == projection) else panic("lost")
}

test "a polar cap gets an azimuthal map, centered on its pole" {
  set_time_limit(120s)
  (favor, projection) =
    each((Favor.area, Projection.azimuthal_equal_area), (Favor.shape, Projection.stereographic))
  chart = winner(cap(-65.0), favor)
  expect chart.projection == projection
  expect chart.center.latitude < -89_900_000
}

test "long regions get the maps that the textbooks advise" {
  set_time_limit(120s)
  wide = box(35.0, 50.0, -125.0, -65.0)
  expect winner(wide, :area).projection == :albers
  expect winner(wide, :shape).projection == :conformal_conic
  expect winner(box(-55.0, -18.0, -74.0, -68.0), :shape).projection == :transverse_mercator
}

test "East Antarctica, with two corners at the pole, is whole on a cone" {
  set_time_limit(120s)
  wedge = "outline\n-66 -30\n-66 70\n-66 165\n-90 165\n-90 -30"
  expect winner(wedge, :shape).projection == :conformal_conic
}

test "a county that a large hole trims gets the map that it would if it were drawn so" {
  set_time_limit(120s)
  trimmed = box(50.0, 50.2, 10.0, 10.2) + box(50.1, 90.0, 0.0, 20.0, "hole")
  expect winner(trimmed, :area).projection == winner(box(50.0, 50.1, 10.0, 10.2), :area).projection
}

test "a time zone from pole to pole gets transverse Mercator" {
  set_time_limit(120s)
  expect winner(box(-90.0, 90.0, 0.0, 15.0), :shape).projection == :transverse_mercator
}

test "a region on the date line is ranked as it would be anywhere else, and is never cut" {
  set_time_limit(120s)
  home = rank(survey_of(box(40.0, 60.0, -30.0, -5.0) + box(35.0, 45.0, 5.0, 20.0)), :area).entries
  away =
    rank(survey_of(box(40.0, 60.0, 150.0, 175.0) + box(35.0, 45.0, -175.0, -160.0)), :area).entries
  expect away.all(entry => entry.verdict is :whole(_))
  expect Set.of(away.map(entry => entry.chart.projection)) == Set.of(Projection.all)
  for at, entry in away {
    expect entry.chart.projection == home[at].chart.projection
    expect entry.unfairness() == home[at].unfairness()
    expect globe.offset(-180 * degree, entry.chart.center.longitude).abs() < 20 * degree
  }
}

test "a belt round the globe is whole only on azimuthal maps, which then come first" {
  set_time_limit(120s)
  entries = rank(survey_of(box(-10.0, 10.0, -180.0, 180.0)), :area).entries
  expect entries[..3].all(
    entry => entry.verdict is :whole(_) and not entry.chart.projection.has_seam
  )
  expect entries[3..].all(entry => entry.verdict is not :whole(_))
}

test "a tie goes to azimuthal maps, then cones, then the rest" {
  // This region is so small that every map with a true point in it scores 0.
  entries = rank(survey_of(box(0.0, 0.00001, 0.0, 0.00001)), :area).entries
  tied = entries.filter(entry => entry.unfairness() == (0, 0)).map(entry => entry.chart.projection)
  expect tied == Projection.all.filter(projection => projection != :mollweide)
  expect tied[..4].all(projection => not projection.has_seam)
  expect tied[4..6] == [Projection.albers, :conformal_conic]
}

// The belt from 30°N to 50°N, with what's north of `south` erased from 100°E round to 0°.
fn trimmed_belt(south: F64) -> Text {
  cap(30.0)
    + cap(50.0, "hole")
    + "hole\n{south} 100\n{south} -130\n{south} 0\n60 0\n60 -130\n60 100\n"
}

test "a belt that a hole trims is ranked as the land that's left" {
  set_time_limit(120s)
  entries = rank(survey_of(trimmed_belt(20.0)), :area).entries
  expect entries[0].chart.projection == :albers
  expect entries[0].chart.center.longitude == 50 * degree
  for at, direct in rank(survey_of("outline\n30 0\n30 100\n50 100\n50 0"), :area).entries {
    (:whole(found), :whole(expected)) = (entries[at].verdict, direct.verdict) else panic("it's cut")
    expect entries[at].chart.projection == direct.chart.projection
    expect found.overall_error().is_near(expected.overall_error(), expected.overall_error() / 100.0)
  }
}

test "a sliver that a hole leaves, or that an outline puts back, is still cut by every seam" {
  set_time_limit(120s)
  text = each(trimmed_belt(30.0001), trimmed_belt(20.0) + box(40.0, 40.000001, 100.0, 360.0))
  for entry in rank(survey_of(text), :area).entries {
    expect (entry.verdict is :cut(_)) == entry.chart.projection.has_seam
  }
}

// Expects each projection to have the same remark for both, and a score within 1%.
fn check_ranked_alike(trimmed: Text, direct: Text) {
  found = rank(survey_of(trimmed), :area).entries
  for wanted in rank(survey_of(direct), :area).entries {
    entry = entry_for(found, wanted.chart.projection)
    ((remark, score), (wanted_remark, wanted_score)) = (entry.unfairness(), wanted.unfairness())
    expect remark == wanted_remark
    expect (score - wanted_score).abs() <= wanted_score / 100
  }
}

test "two far capes that slanting holes leave are ranked as if drawn directly" {
  set_time_limit(120s)
  check_ranked_alike(
    "outline\n-15.637823 -82.229953\n-15.662789 -82.311482\n-16.626181 -82.14654\n"
      + "hole\n-15.448338 -82.073348\n-16.174921 -82.803402\n-16.854969 -82.126586\n"
      + "-16.128387 -81.396533\n"
      + "outline\n41.789302 20.16542\n34.619099 24.989568\n39.359793 29.658592\n"
      + "hole\n33.063711 24.606733\n41.111567 31.034953\n46.846578 23.854966\n38.798722 17.426746\n",
    "outline\n-15.652767 -82.278753\n-15.662789 -82.311482\n-15.682057 -82.308183\n"
      + "outline\n39.236938 29.537594\n39.359793 29.658592\n39.364652 29.639606\n",
  )
}

type Reach = Int where -50 <= it <= 50  // in hundredths of a degree
data Tip { one: (Reach, Reach), other: (Reach, Reach) }

// Returns a ring around the tip's corner at `at`. Each corner is so many of its two sides from
// there.
fn Tip.ring(self, kind: Str, at: (F64, F64), corners: [(Int, Int)]) -> Text {
  placed = corners.map(((ones, others)) => {
    (north, east) = (ones * @one.0 + others * @other.0, ones * @one.1 + others * @other.1)
    (at.0 + F64(north) / 100.0, at.1 + F64(east) / 100.0)
  })

  typed(placed, kind)
}

test "the tips that holes leave of any two triangles are ranked as if drawn directly" (
  tips: [Tip; 2],
) {
  set_time_limit(120s)
  var trimmed = "", direct = ""
  for number, at in [(-15.0, 130.0), (40.0, -120.0)] {
    tip = tips[number]
    if tip.one.0 * tip.other.1 == tip.one.1 * tip.other.0 { return }

    trimmed.add(tip.ring("outline", at, [(0, 0), (10, 0), (0, 10)]))
    trimmed.add(tip.ring("hole", at, [(2, -1), (-1, 2), (-11, 22), (22, -11)]))
    direct.add(tip.ring("outline", at, [(0, 0), (1, 0), (0, 1)]))
  }

  check_ranked_alike(trimmed, direct)
}

// A plain model of rounding, which tries every multiple, from the highest down.
fn modeled_nearest(angle: Int, step: Int) -> Int {
  List.filled_by(721, at => (360 - at) * step).min_by(multiple => (multiple - angle).abs())
    else panic("there are no multiples")
}

type Height = Int where 1 <= it <= 60 * degree
type Width = Int where degree <= it <= 359 * degree

test "each rounded map is the nearest to the unrounded one, and is scored as itself" (
  corner: Place,
  height: Height,
  width: Width,
  rounding: Rounding,
  favor: Favor,
) {
  set_time_limit(120s)
  south = min(corner.latitude, quarter_turn - height)
  corners = [(height, 0), (0, 0), (0, width / 2), (0, width), (height / 2, width / 2)].map(
    ((north, east)) => (south + north, corner.longitude + east)
  )

  land = survey_of(typed_angles(corners))
  step = globe.from_degrees(rounding.written.to_float() else panic("it isn't a number"))
  entries = rank(land, favor, rounding).entries
  expect entries.map(entry => entry.unfairness()).is_sorted()
  for exact in rank(land, favor).entries {
    (projection, center) = (exact.chart.projection, exact.chart.center)
    latitude = modeled_nearest(center.latitude, step)
    is_polar = latitude.abs() == 90 * degree and Projection.all[..4].has(projection)
    meridian = if is_polar { corner.longitude + (width + 1) / 2 } else { center.longitude }
    longitude = globe.meridian(modeled_nearest(globe.meridian(meridian), step))
    spread = modeled_nearest(exact.chart.spread, step)

    entry = entry_for(entries, projection)
    expect entry.chart == Chart.new(projection, Place { latitude, longitude }, spread)
    if entry.verdict.score() is some(score) {
      expect (score.billionths - scores.score(land, entry.chart, favor).billionths).abs() <= 1
    }
  }
}

test "an azimuthal map that's rounded onto a pole takes the middle meridian" {
  set_time_limit(120s)

  // This land runs from 100°W to 166°W, so its middle is 47°E. It's heavier in the west.
  land = survey_of(box(75.0, 90.0, -100.0, 194.0) + box(70.0, 80.0, -100.0, -20.0))
  exact = best_center(land, :stereographic, :area).entry.chart.center
  expect 85 * degree < exact.latitude < 89 * degree and exact.longitude < 0

  entries = rank(land, :area, :ten).entries
  for projection in Projection.all[..4] {
    expect entry_for(entries, projection).chart.center == place(90.0, 50.0)
  }
}

test "a map whose seam is rounded onto the land is cut, and ranks below the whole ones" {
  set_time_limit(120s)

  // Bonne's best seam is just off the tip of the long cape, at 153°E.
  land = survey_of(box(0.0, 40.0, 0.0, 60.0) + box(20.0, 21.0, -207.0, 0.0))
  expect rank(land, :area).entries.all(entry => entry.verdict is :whole(_))

  entries = rank(land, :area, :five).entries
  expect entries[..10].all(entry => entry.verdict is :whole(_))
  for (at, projection) in [(10, Projection.bonne), (11, Projection.mollweide)] {
    expect entries[at].chart.projection == projection and entries[at].verdict is :cut(_)
    expect entries[at].chart.center == place(20.0, -25.0)
  }
}

test "a winner that rounding cuts gives way to a whole map" {
  set_time_limit(120s)

  // The only gap in this belt is from 179°W to 173°W, where a multiple of 5 is, but none of 10.
  land = survey_of(box(30.0, 50.0, -173.0, 181.0))
  expect rank(land, :area, :five).entries[0].chart.projection == :albers

  entries = rank(land, :area, :ten).entries
  expect entries[0].chart.projection == :azimuthal_equidistant
  expect entries.all(entry => (entry.verdict is :cut(_)) == entry.chart.projection.has_seam)
}

test "a map whose horizon is rounded onto the land can't show it" {
  set_time_limit(120s)
  land = survey_of(box(-10.0, 10.0, -83.0, 91.0))
  projection = each(Projection.orthographic, :transverse_mercator)
  expect entry_for(rank(land, :area, :five).entries, projection).verdict is :whole(_)
  expect entry_for(rank(land, :area, :ten).entries, projection).verdict is :too_large
}
