import ./charts { Projection }
import ./globe { Longitude, Place }
import ./helpers { GridRing, box, cap, place, rings_of, survey_of }

test "a small northern part counts for its true area, and not its degrees" {
  // Mercator draws the northern third of the area four times too large.
  survey = survey_of(box(-0.005, 0.005, 0.0, 1.0) + box(59.995, 60.005, 0.0, 1.0))
  found = score(survey, Chart.new(:mercator, place(0.0, 0.0)), :area)
  expect found.mean_log_area.is_near((4.0).ln() / 3.0, 1e-5)
  expect found.area_error.is_near((4.0).ln() * (2.0).sqrt() / 3.0, 1e-5)
  expect found.shape_error == 0.0
  expect found.overall_error().is_near(found.area_error * (0.9).sqrt(), 1e-8)
}

test "what matters more counts nine times as much, on the squared errors" {
  // This map keeps neither area nor shape.
  (survey, chart) =
    (survey_of(box(0.0, 60.0, 0.0, 60.0)), Chart.new(:equirectangular, place(0.0, 0.0)))
  (favor, area_parts, shape_parts) = each((Favor.area, 9.0, 1.0), (Favor.shape, 1.0, 9.0))
  found = score(survey, chart, favor)
  expect found.area_error > 0.1 and found.shape_error > found.area_error + 0.05

  squares = area_parts * found.area_error.powi(2) + shape_parts * found.shape_error.powi(2)
  expect found.overall_error().is_near((squares / 10.0).sqrt(), 1e-9)
}

test "a hemisphere's scores match the exact integrals" {
  // With u = (1 + sin latitude) / 2, which is spread evenly by area from 1/2 to 1, the shape error
  // is -ln u on the first map, and the area error is -2 ln u on the second.
  ln2 = (2.0).ln()
  (mean, mean_square) = (1.0 - ln2, 2.0 - 2.0 * ln2 - ln2 * ln2)
  (north, pole) = (survey_of(cap(0.0)), place(90.0, 0.0))
  expect score(north, Chart.new(:azimuthal_equal_area, pole), :shape).shape_error
    .is_near(mean_square.sqrt(), 1e-4)

  // The samples' 64 rows hide the little that the scale varies within each, about 0.03% of this.
  deviation = 2.0 * (mean_square - mean * mean).sqrt()
  expect score(north, Chart.new(:stereographic, pole), :area).area_error
    .is_near(deviation, deviation / 1000.0)
}

test "a map centered on Greenwich cuts a region on the date line" {
  survey = survey_of(box(10.0, 20.0, 170.0, 190.0))
  projection = each(Projection.all.filter(it => it.has_seam))
  expect judge(survey, Chart.new(projection, place(15.0, 0.0)), :area) is :cut(_)
  expect judge(survey, Chart.new(projection, place(15.0, 180.0)), :area) is :whole(_)
}

test "a map can't show a region that reaches where it's infinite, or out of sight" {
  arctic = survey_of(cap(60.0))
  expect judge(arctic, Chart.new(:mercator, place(70.0, 0.0)), :area) is :too_large
  expect judge(arctic, Chart.new(:conformal_conic, place(-70.0, 0.0)), :area) is :too_large
  expect judge(arctic, Chart.new(:conformal_conic, place(70.0, 0.0)), :area) is :cut(_)
  expect judge(arctic, Chart.new(:orthographic, place(20.0, 0.0)), :area) is :too_large
  expect judge(arctic, Chart.new(:stereographic, place(-80.0, 0.0)), :area) is :too_large
  expect judge(arctic, Chart.new(:azimuthal_equal_area, place(-80.0, 0.0)), :area) is :cut(_)
}

// Returns how far apart a chart draws two places that are next to each other on the globe.
fn gap(chart: Chart, one: Place, other: Place) -> F64 {
  (some(from), some(to)) = (chart.project(one), chart.project(other)) else panic("it isn't drawn")
  (to.x - from.x).hypot(to.y - from.y)
}

// Looks with a ruler for a tear along the meridian opposite the center, so it doesn't rely on the
// span, or on which projections are said to have a seam.
fn is_torn(survey: Survey, chart: Chart) -> Bool {
  longitude = globe.meridian(chart.center.longitude + globe.half_turn)
  List.filled_by(180, step => (step * 2 - 179) * globe.degree / 2).any(latitude => {
    here = Place { latitude, longitude }
    west = Place { latitude, longitude: globe.meridian(longitude - 1) }
    survey.region.contains(here) and survey.region.contains(west) and gap(chart, here, west) > 1e-3
  })
}

test "a map that's called whole isn't torn anywhere in the region" (
  first: GridRing,
  rest: List<GridRing>,
  turn: Longitude,
  center: Place,
) {
  set_time_limit(120s)
  found = survey.of(rings_of(first, rest.first_items(2), turn)) else return
  for projection in Projection.all {
    for longitude in [center.longitude, found.middle().longitude] {
      chart = Chart.new(projection, Place { ..center, longitude }, found.spread())
      if judge(found, chart, :area) is :whole(_) { expect not is_torn(found, chart) }
    }
  }
}

test "a projection is said to have a seam just when one tears a region behind its center" {
  chart = Chart.new(each(Projection.all), place(45.0, 0.0))
  expect is_torn(survey_of(box(60.0, 70.0, 170.0, 190.0)), chart) == chart.projection.has_seam
}

test "any chart can be judged, and draws all of a region that it's said to show" (
  first: GridRing,
  rest: List<GridRing>,
  center: Place,
) {
  set_time_limit(120s)
  found = survey.of(rings_of(first, rest.first_items(1))) else return
  for projection in Projection.all {
    chart = Chart.new(projection, center, found.spread())
    if judge(found, chart, :area) is not :too_large {
      expect found.border.all(at => chart.project(at) is not none)
    }
  }
}
