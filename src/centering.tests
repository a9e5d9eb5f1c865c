import ./globe { Longitude, Place, degree, quarter_turn }
import ./helpers { survey_of, typed_angles }

type Parallel = Int where -80 <= it <= 80
type Breadth = Int where 1 <= it <= 170
type Rise = Int where 1 <= it <= 9

test "the cones and the cylinders are on the middle meridian of any lopsided land" (
  west: Longitude,
  breadths: [Breadth; 2],
  parallels: [Parallel; 3],
  rise: Rise,
  favor: Favor,
) {
  set_time_limit(120s)

  // The land tapers eastward, bends once, and ends in a point.
  (bend, east) = (west + breadths[0] * degree, west + breadths.sum() * degree)
  corners = [
    (parallels[0] - rise, west),
    (parallels[0] + rise, west),
    (parallels[1] + 1, bend),
    (parallels[2], east),
    (parallels[1], bend),
  ].map(((latitude, longitude)) => (latitude * degree, Int(longitude)))

  land = survey_of(typed_angles(corners))
  for projection in [
    Projection.albers,
    :conformal_conic,
    :mercator,
    :cylindrical_equal_area,
    :equirectangular,
  ] {
    best = best_center(land, projection, favor).entry
    expect best.chart.center.longitude == globe.meridian((west + east) / 2)
    expect best.verdict is :whole(_)
  }
}

type RimLatitude = Int where 5 <= it <= 85

test "the azimuthal maps of any polar cap are at 0°, wherever its outline begins" (
  first: Longitude,
  rim: RimLatitude,
  is_southern: Bool,
  favor: Favor,
) {
  set_time_limit(120s)
  side = if is_southern { -1 } else { 1 }
  corners = [0, 120, 240].map(east => (side * rim * degree, first + east * degree))
  land = survey_of(typed_angles(corners))
  for projection in [
    Projection.azimuthal_equal_area,
    :stereographic,
    :azimuthal_equidistant,
    :orthographic,
  ] {
    center = best_center(land, projection, favor).entry.chart.center
    expect center == Place { latitude: side * quarter_turn, longitude: 0 }
  }
}
