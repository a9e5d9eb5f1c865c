import ./helpers { place }

// Centers on the equator, in both hemispheres, on the date line and at both poles.
const centers: List<Place> = [
  place(0.0, 0.0),
  place(0.001, 20.0),
  place(47.0, 180.0),
  place(-33.0, -70.0),
  place(90.0, 0.0),
  place(-90.0, 100.0),
]

fn some_chart() -> Chart {
  Chart.new(each(Projection.all), each(centers), each(0, 20 * degree))
}

// Places all over the globe, though none on a seam or at a pole.
fn spread_places() -> List<Place> {
  List.filled_by(17 * 24, at => place(F64(at / 24 * 10 - 80) + 1.3, F64(at % 24 * 15) + 6.7))
}

test "going back from a place's point finds the place" {
  chart = some_chart()
  var shown = 0
  for start in spread_places() {
    point = chart.project(start) else continue
    back = chart.unproject(point) else panic("{start} came back off the globe")
    expect (back.position() - start.position()).length() < 1e-7
    shown += 1
  }

  // The orthographic projection shows only the side that faces us.
  expect shown == spread_places().count(start => {
    chart.projection != :orthographic or start.position().dot(chart.center.position()) > 0.0
  })
}

test "a point is off the globe, or else is where its place is drawn" {
  chart = some_chart()
  middle = chart.project(chart.center) else Point { x: 0.0, y: 0.0 }
  for at in 0..41 * 41 {
    (x, y) = (F64(at % 41 - 20) * 0.171 + 0.01, F64(at / 41 - 20) * 0.171 + 0.01)
    point = Point { x: middle.x + x, y: middle.y + y }
    found = chart.unproject(point) else continue
    back = chart.project(found) else panic("{found} isn't drawn")
    expect (back.x - point.x).hypot(back.y - point.y) < 1e-4
  }
}

test "a chart is said to be alike on every meridian just when another one stretches the same" {
  chart = Chart.new(each(Projection.all), each(centers + [place(89.99, 10.0)]), 20 * degree)
  longitude = globe.meridian(chart.center.longitude + each(37, 100, -161) * degree)
  turned = Chart.new(chart.projection, Place { ..chart.center, longitude }, chart.spread)
  shown = spread_places().filter(at => chart.project(at) is not none)
  expect chart.is_alike_on_every_meridian() == shown.all(at => {
    (ours, theirs) = (chart.stretch(at), turned.stretch(at))
    ours.most.is_near(theirs.most, 1e-9) and ours.least.is_near(theirs.least, 1e-9)
  })
}

// Measures the ellipse with a ruler, from the places just beside this one.
fn measured_stretch(chart: Chart, at: Place) -> Stretch? {
  step = 200
  north = try chart.project(Place { ..at, latitude: at.latitude + step })
  south = try chart.project(Place { ..at, latitude: at.latitude - step })
  east = try chart.project(Place { ..at, longitude: at.longitude + step })
  west = try chart.project(Place { ..at, longitude: at.longitude - step })
  (height, width) = (radians(2 * step), radians(2 * step) * radians(at.latitude).cos())
  (a, c) = ((east.x - west.x) / width, (east.y - west.y) / width)
  (b, d) = ((north.x - south.x) / height, (north.y - south.y) / height)

  // `least` comes out negative if the map is a mirror image.
  most = ((a + d).hypot(b - c) + (a - d).hypot(b + c)) / 2.0
  Stretch { most, least: (a * d - b * c) / most }
}

test "the stretching is what a ruler finds on the map" {
  chart = some_chart()
  for at in spread_places() {
    measured = measured_stretch(chart, at) else continue
    stretch = chart.stretch(at)
    expect stretch.most.is_near(measured.most, 1e-3 * stretch.most)
    expect stretch.least.is_near(measured.least, 1e-3 * stretch.least)
  }
}

test "a projection keeps what it says it keeps" {
  chart = some_chart()
  for at in spread_places() {
    match chart.projection.keeps {
      :area => expect chart.stretch(at).log_area().abs() < 1e-9
      :shape => expect chart.stretch(at).log_shape() < 1e-9
      :neither => {}
    }
  }
}

fn check_finite(chart: Chart, at: Place) {
  point = chart.project(at) else return
  stretch = chart.stretch(at)
  expect point.x.is_finite() and point.y.is_finite()
  expect stretch.log_area().is_finite() and stretch.log_shape().is_finite()
}

test "whatever is drawn has a finite point and stretching" (
  center: Place,
  spread: Spread,
  anywhere: Place,
) {
  behind = globe.meridian(center.longitude + globe.half_turn)
  for projection in Projection.all {
    chart = Chart.new(projection, center, spread)
    check_finite(chart, anywhere)
    for latitude in [center.latitude, -center.latitude, quarter_turn, -quarter_turn, 0] {
      for longitude in [center.longitude, behind, globe.meridian(behind + quarter_turn)] {
        check_finite(chart, Place { latitude, longitude })
      }
    }
  }
}

test "a pole that's barely in view has a finite stretching" {
  chart = Chart.new(:orthographic, Place { latitude: 1, longitude: 0 })
  check_finite(chart, place(90.0, 180.0))
}

fn is_drawn_at(chart: Chart, at: Place, x: F64, y: F64) -> Bool {
  chart.project(at) is some(point) and point.x.is_near(x, 1e-6) and point.y.is_near(y, 1e-6)
}

// The worked examples in these tests are from Snyder's "Map Projections: A Working Manual".
test "cylinders match the textbook" {
  mercator = Chart.new(:mercator, place(0.0, 180.0))
  expect is_drawn_at(mercator, place(35.0, -75.0), 1.8325957, 0.6528366)
  expect mercator.stretch(place(60.0, 0.0)).log_area().exp().is_near(4.0, 1e-9)
  expect mercator.project(place(each(90.0, -90.0), 0.0)) is none

  equal_area = Chart.new(:cylindrical_equal_area, place(30.0, -75.0))
  expect is_drawn_at(equal_area, place(35.0, 80.0), 2.3428242, 0.6623090)
}

test "views match the textbook" {
  center = place(40.0, -100.0)
  (far, near) = (place(-20.0, 100.0), place(30.0, -75.0))
  expect is_drawn_at(
    Chart.new(:azimuthal_equal_area, center),
    far,
    -4.2339303 / 3.0,
    4.0257775 / 3.0,
  )
  expect is_drawn_at(
    Chart.new(:azimuthal_equidistant, center),
    far,
    -5.8311398 / 3.0,
    5.5444634 / 3.0,
  )
  expect is_drawn_at(Chart.new(:stereographic, center), near, 0.3807224, -0.1263802)
  expect is_drawn_at(Chart.new(:orthographic, center), place(30.0, -110.0), -0.1503837, -0.1651911)

  transverse = Chart.new(:transverse_mercator, place(0.0, -75.0))
  expect is_drawn_at(transverse, place(40.5, -73.5), 0.0199077, 0.7070276)
}

test "cones match the textbook" {
  (at, origin) = (place(35.0, -75.0), place(23.0, -96.0))
  (chart, x, y) = each(
    (Chart.new(:albers, place(37.5, -96.0), 8 * degree), 0.2952720, 0.2416774),
    (Chart.new(:conformal_conic, place(39.0, -96.0), 6 * degree), 0.2966785, 0.2462112),
  )
  zero = chart.project(origin) else panic("the origin isn't drawn")
  expect is_drawn_at(chart, at, x, zero.y + y)
}

test "Mollweide matches the textbook" {
  chart = Chart.new(:mollweide, place(0.0, -90.0))
  expect is_drawn_at(chart, place(-50.0, -75.0), 0.1788845, -0.9208758)
}

test "Bonne on the equator is the sinusoidal projection" {
  chart = Chart.new(:bonne, place(0.0, 0.0))
  zero = chart.project(place(0.0, 0.0)) else panic("the origin isn't drawn")
  expect is_drawn_at(chart, place(60.0, 60.0), radians(30 * degree), zero.y + radians(60 * degree))
}
