import math { pi }
import ./charts { Projection }
import ./globe { Longitude, Place, degree }
import ./helpers { GridRing, box, cap, place, rings_of, survey_from, survey_of }

test "a small northern part counts for its true area, and not its degrees" {
  // Mercator draws the northern third of the area four times too large.
  survey = survey_of(box(-0.005, 0.005, 0.0, 1.0) + box(59.995, 60.005, 0.0, 1.0))
  found = score(survey, Chart.new(:mercator, place(0.0, 0.0)), :area)
  expect found.mean_log_area.is_near((4.0).ln() / 3.0, 1e-5)
  expect found.area_error.is_near((4.0).ln() * (2.0).sqrt() / 3.0, 1e-5)
  expect found.shape_error == 0.0
  expect found.overall_error().is_near(found.area_error * (0.9).sqrt(), 1e-8)
}

test "what matters more counts nine times as much, on the squared errors" {
  // This map keeps neither area nor shape.
  (survey, chart) =
    (survey_of(box(0.0, 60.0, 0.0, 60.0)), Chart.new(:equirectangular, place(0.0, 0.0)))
  (favor, area_parts, shape_parts) = each((Favor.area, 9.0, 1.0), (Favor.shape, 1.0, 9.0))
  found = score(survey, chart, favor)
  expect found.area_error > 0.1 and found.shape_error > found.area_error + 0.05

  squares = area_parts * found.area_error.powi(2) + shape_parts * found.shape_error.powi(2)
  expect found.overall_error().is_near((squares / 10.0).sqrt(), 1e-9)
}

test "a hemisphere's scores match the exact integrals" {
  // With u = (1 + sin latitude) / 2, which is spread evenly by area from 1/2 to 1, the shape error
  // is -ln u on the first map, and the area error is -2 ln u on the second.
  ln2 = (2.0).ln()
  (mean, mean_square) = (1.0 - ln2, 2.0 - 2.0 * ln2 - ln2 * ln2)
  (north, pole) = (survey_of(cap(0.0)), place(90.0, 0.0))
  expect score(north, Chart.new(:azimuthal_equal_area, pole), :shape).shape_error
    .is_near(mean_square.sqrt(), 1e-4)

  // The samples' 64 rows hide the little that the scale varies within each, about 0.03% of this.
  deviation = 2.0 * (mean_square - mean * mean).sqrt()
  expect score(north, Chart.new(:stereographic, pole), :area).area_error
    .is_near(deviation, deviation / 1000.0)
}

fn check_errors(found: Score, area_error: F64, shape_error: F64) {
  expect found.area_error.is_near(area_error, area_error / 1000.0 + 1e-9)
  expect found.shape_error.is_near(shape_error, shape_error / 1000.0 + 1e-9)
}

test "on a cylinder, a region that reaches a pole has the scores of the exact integrals" {
  // With u = sin latitude, the log of the scale along a parallel is -ln(1 - u²) / 2.
  ln2 = (2.0).ln()
  (mean, mean_square) = (1.0 - ln2, 2.0 - 2.0 * ln2 + ln2 * ln2 - pi * pi / 12.0)
  survey = survey_of(each(cap(0.0), box(-90.0, 0.0, 170.0, 200.0), box(-90.0, 90.0, 0.0, 40.0)))
  center = place(0.0, 0.0)

  plain = score(survey, Chart.new(:equirectangular, center), :area)
  check_errors(plain, (mean_square - mean * mean).sqrt(), mean_square.sqrt())
  expect plain.mean_log_area.is_near(mean, mean / 1000.0)
  check_errors(
    score(survey, Chart.new(:cylindrical_equal_area, center), :area),
    0.0,
    2.0 * mean_square.sqrt(),
  )
}

// Returns the mean of `value` by true area between two parallels, on a far finer grid than the
// program's. `value` takes a latitude in radians.
fn band_mean(south: F64, north: F64, value: fn(F64) -> F64) -> F64 {
  latitudes = List.filled_by(
    4000,
    step => (south + (north - south) * (F64(step) + 0.5) / 4000.0).to_radians(),
  )
  latitudes.sum(latitude => latitude.cos() * value(latitude)) / latitudes.sum(it => it.cos())
}

// The next two return the scale along a parallel, by the formulas of Snyder's manual.
fn albers_scale(first: F64, second: F64, latitude: F64) -> F64 {
  n = (first.sin() + second.sin()) / 2.0
  (first.cos().powi(2) + 2.0 * n * (first.sin() - latitude.sin())).sqrt() / latitude.cos()
}

fn conformal_scale(first: F64, second: F64, latitude: F64) -> F64 {
  n = (first.cos() / second.cos()).ln() / (half_tangent(second) / half_tangent(first)).ln()
  first.cos() / latitude.cos() * (half_tangent(first) / half_tangent(latitude)).pow(n)
}

fn half_tangent(latitude: F64) -> F64 { (pi / 4.0 + latitude / 2.0).tan() }

// Each is a region's south and north, and the latitude of a center for it.
const bands: List<(F64, F64, F64)> = [
  (35.0, 50.0, 42.0),
  (-55.0, -18.0, -35.0),
  (-20.0, 40.0, 10.0),
  (0.0, 90.0, 33.0),
  (60.0, 90.0, 70.0),
  (60.0, 89.5, 70.0),
  (-90.0, -70.0, -77.0),
]

test "a cone's scores match the integrals of the textbook's formulas, up to a pole" {
  (south, north, middle) = each(bands)
  (survey, center) = (survey_of(box(south, north, 150.0, 210.0)), place(middle, 180.0))
  (first, second) = ((middle - 6.0).to_radians(), (middle + 6.0).to_radians())

  // A circle is drawn k times as wide, and on this map 1 / k times as high.
  square = band_mean(south, north, it => (2.0 * albers_scale(first, second, it).ln()).powi(2))
  check_errors(score(survey, Chart.new(:albers, center, 6 * degree), :area), 0.0, square.sqrt())

  mean = band_mean(south, north, it => 2.0 * conformal_scale(first, second, it).ln())
  variance =
    band_mean(south, north, it => (2.0 * conformal_scale(first, second, it).ln() - mean).powi(2))
  found = score(survey, Chart.new(:conformal_conic, center, 6 * degree), :area)
  check_errors(found, variance.sqrt(), 0.0)
  expect found.mean_log_area.is_near(mean, variance.sqrt() / 1000.0)
}

test "Bonne's and Mollweide's scores match a fine integral of their stretching, up to a pole" {
  set_time_limit(120s)
  (south, north, middle) = each(bands)
  chart = Chart.new(each(:bonne, :mollweide), place(middle, 180.0))
  square = band_mean(south, north, latitude => {
    // The map is the same on both sides of its center. This is Simpson's rule, over one of them.
    var sum = 0.0
    for step, weight in [1.0, 4.0, 2.0, 4.0, 2.0, 4.0, 2.0, 4.0, 2.0, 4.0, 2.0, 4.0, 1.0] {
      at = place(latitude.to_degrees(), 180.0 + 2.5 * F64(step))
      sum += weight * chart.stretch(at).log_shape().powi(2)
    }

    sum / 36.0
  })

  check_errors(score(survey_of(box(south, north, 150.0, 210.0)), chart, :area), 0.0, square.sqrt())
}

type Degrees = Int where 1 <= it <= 40
type Halvings = Int where 0 <= it <= 8

test "the scores are the region's own, however far its rings reach" (
  halvings: Halvings,
  outline_reach: Degrees,
  hole_reach: Degrees,
) {
  set_time_limit(120s)
  (south, size) = (1.0, 8.0 / F64(1 << halvings))
  (north, beyond) = (south + size, F64(outline_reach + hole_reach))
  trimmed = survey_of(
    box(south - F64(outline_reach), north + F64(outline_reach), -F64(outline_reach), size)
      + box(north, north + beyond, -beyond, 20.0, "hole")
      + box(south - beyond, south, -beyond, 20.0, "hole")
      + box(south, north, -beyond, 0.0, "hole")
  )
  plain = survey_of(box(south, north, 0.0, size))
  for projection in Projection.all {
    chart = Chart.new(projection, plain.middle(), plain.spread())
    expected = score(plain, chart, :area)
    check_errors(score(trimmed, chart, :area), expected.area_error, expected.shape_error)
  }
}

test "a map centered on Greenwich cuts a region on the date line" {
  survey = survey_of(box(10.0, 20.0, 170.0, 190.0))
  projection = each(Projection.all.filter(it => it.has_seam))
  expect judge(survey, Chart.new(projection, place(15.0, 0.0)), :area) is :cut(_)
  expect judge(survey, Chart.new(projection, place(15.0, 180.0)), :area) is :whole(_)
}

test "a map can't show a region that reaches where it's infinite, or out of sight" {
  arctic = survey_of(cap(60.0))
  expect judge(arctic, Chart.new(:mercator, place(70.0, 0.0)), :area) is :too_large
  expect judge(arctic, Chart.new(:conformal_conic, place(-70.0, 0.0)), :area) is :too_large
  expect judge(arctic, Chart.new(:conformal_conic, place(70.0, 0.0)), :area) is :cut(_)
  expect judge(arctic, Chart.new(:orthographic, place(20.0, 0.0)), :area) is :too_large
  expect judge(arctic, Chart.new(:stereographic, place(-80.0, 0.0)), :area) is :too_large
  expect judge(arctic, Chart.new(:azimuthal_equal_area, place(-80.0, 0.0)), :area) is :cut(_)
}

type GoreWidth = Int where 1 <= it <= 179

test "transverse Mercator shows any gore whole, on its middle meridian, whichever poles it reaches" (
  west: Longitude,
  width: GoreWidth,
) {
  set_time_limit(120s)
  (south, north) = each((-90.0, 90.0), (-90.0, 89.95), (-30.0, 90.0))
  gore = survey_of(box(south, north, globe.degrees(west), globe.degrees(west + width * degree)))
  chart = Chart.new(:transverse_mercator, gore.middle())
  expect judge(gore, chart, :shape) is :whole(_)
  expect gore.border.all(at => chart.project(at) is not none)
}

test "a notch at a pole doesn't hide that the rest of the region reaches it" {
  (side, west) = (each(1.0, -1.0), each(-10.0, 100.0))
  notch = each(
    box(side * 80.0, side * 90.0, west, west + 20.0, "hole"),
    "hole\n{side * 90.0} {west + 10.0}\n{side * 80.0} {west}\n{side * 80.0} {west + 20.0}\n",
  )
  notched = survey_of(cap(side * 60.0) + notch)
  expect judge(notched, Chart.new(:mercator, place(side * 70.0, 0.0)), :area) is :too_large
  expect judge(notched, Chart.new(:conformal_conic, place(side * -70.0, 0.0)), :area) is :too_large
}

test "a small hole opposite the center doesn't hide that the region comes within a degree" {
  (radius, is_clear) = each((0.5, false), (2.0, true))
  holed = survey_of(box(-30.0, 30.0, -30.0, 30.0) + box(-radius, radius, -radius, radius, "hole"))
  center = place(0.0, 180.0)
  expect (judge(holed, Chart.new(:azimuthal_equal_area, center), :area) is :whole(_)) == is_clear
  expect (judge(holed, Chart.new(:stereographic, center), :area) is :too_large) == not is_clear
}

// Returns how far apart a chart draws two places that are next to each other on the globe.
fn gap(chart: Chart, one: Place, other: Place) -> F64 {
  (some(from), some(to)) = (chart.project(one), chart.project(other)) else panic("it isn't drawn")
  (to.x - from.x).hypot(to.y - from.y)
}

// Looks with a ruler for a tear along the meridian opposite the center, so it doesn't rely on the
// span, or on which projections are said to have a seam.
fn is_torn(survey: Survey, chart: Chart) -> Bool {
  longitude = globe.meridian(chart.center.longitude + globe.half_turn)
  List.filled_by(180, step => (step * 2 - 179) * degree / 2).any(latitude => {
    here = Place { latitude, longitude }
    west = Place { latitude, longitude: globe.meridian(longitude - 1) }
    survey.region.contains(here) and survey.region.contains(west) and gap(chart, here, west) > 1e-3
  })
}

test "a map that's called whole isn't torn anywhere in the region" (
  first: GridRing,
  rest: List<GridRing>,
  turn: Longitude,
  center: Place,
) {
  set_time_limit(120s)
  found = survey_from(rings_of(first, rest.first_items(2), turn)) else return
  for projection in Projection.all {
    for longitude in [center.longitude, found.middle().longitude] {
      chart = Chart.new(projection, Place { ..center, longitude }, found.spread())
      if judge(found, chart, :area) is :whole(_) { expect not is_torn(found, chart) }
    }
  }
}

test "a projection is said to have a seam just when one tears a region behind its center" {
  chart = Chart.new(each(Projection.all), place(45.0, 0.0))
  expect is_torn(survey_of(box(60.0, 70.0, 170.0, 190.0)), chart) == chart.projection.has_seam
}

test "any chart can be judged, and draws all of a region that it's said to show" (
  first: GridRing,
  rest: List<GridRing>,
  center: Place,
) {
  set_time_limit(120s)
  found = survey_from(rings_of(first, rest.first_items(1))) else return
  for projection in Projection.all {
    chart = Chart.new(projection, center, found.spread())
    if judge(found, chart, :area) is not :too_large {
      expect found.border.all(at => chart.project(at) is not none)
    }
  }
}

test "rounding can't tell a pole's meridians apart, even for land that ends at the horizon" (
  meridian: Longitude,
) {
  survey = survey_of(box(0.1, 40.0, 10.0, 70.0))
  projection = each(Projection.orthographic, :stereographic)
  verdicts = [0, meridian].map(longitude => {
    judge(survey, Chart.new(projection, Place { latitude: quarter_turn, longitude }), :area)
  })

  expect verdicts[0] == verdicts[1]
}
