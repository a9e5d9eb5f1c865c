import ./centering { best_center }
import ./geometry { Point }
import ./helpers { box, place, survey_of, typed }

test "a large island with three far islets isn't said to be too large for a hemisphere" {
  set_time_limit(120s)
  islets = [(-35.8, -98.4), (52.4, 76.0), (-45.5, -73.2)].map(((south, west)) => {
    box(south, south + 0.05, west, west + 0.05)
  })

  scattered = survey_of(box(23.3, 25.2, 162.6, 164.4) + islets.join(""))
  expect best_center(scattered, each(:orthographic, :transverse_mercator), :area).entry.verdict
    is :whole(_)
}

type Heading = Int where 0 <= it < 360
type Margin = Int where 2 <= it <= 20

test "islands round the rim of any hemisphere are shown by the maps that need one" (
  center: Place,
  first_heading: Heading,
  margin: Margin,
) {
  set_time_limit(120s)
  (view, distance) = (Chart.new(:azimuthal_equidistant, center), F64(90 - margin).to_radians())
  islands = List.filled_by(3, at => {
    heading = F64(first_heading + at * 120).to_radians()
    middle = view.unproject(Point { x: distance * heading.sin(), y: distance * heading.cos() })
      else panic("it's off the globe")
    (south, west) = (min(globe.degrees(middle.latitude), 89.0), globe.degrees(middle.longitude))
    size = if at == 0 { 1.0 } else { 0.05 }
    box(south, south + size, west, west + size)
  })

  found = survey_of(islands.join(""))
  for projection in [Projection.orthographic, :transverse_mercator] {
    expect best_center(found, projection, :area).entry.verdict is :whole(_)
  }
}

test "no center on a fine grid beats the search" {
  set_time_limit(120s)
  lopsided = survey_of("outline\n10 150\n15 -140\n25 -140\n25 165\n65 170\n60 150")
  projection = each(Projection.all)
  best = best_center(lopsided, projection, :area).entry
  for at in 0..15 * 15 {
    center = place(F64(at / 15 * 5), F64(at % 15 * 5 + 150))
    rival = try_center(lopsided, Chart.new(projection, center, lopsided.spread()), :area)
    expect best.unfairness() <= rival.unfairness()
  }
}

test "a center whose latitude makes no difference is level with the region" {
  wedge = survey_of("outline\n40 0\n70 0\n70 100")
  best = best_center(wedge, each(:transverse_mercator, :mollweide, :mercator), :area).entry
  expect best.chart.center.latitude == wedge.middle().latitude
}

test "a thin, slanting valley doesn't keep the search busy" {
  set_time_limit(30s)
  for (up, right) in [(1.0, 1.0), (1.0, -1.0), (-1.0, 1.0), (-1.0, -1.0)] {
    corners = [(53.88, 76.2), (47.77, 75.02), (47.77, 75.025), (53.88, 76.205)].map(
      ((latitude, longitude)) => (up * latitude, right * longitude)
    )
    best = best_center(survey_of(typed(corners)), :stereographic, :area).entry

    // The best center is some 75 degrees away, and the valley's own middle scores 0.04%.
    expect best.verdict is :whole(score) and score.overall_error() < 0.00003
  }
}
