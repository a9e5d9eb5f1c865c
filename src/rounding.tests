import ./charts { Spread }
import ./report
import ./helpers { place }

// Returns what's printed for a cone once it's rounded.
fn cone(rounding: Rounding, latitude: F64, longitude: F64, spread: F64) -> Text {
  exact = Chart.new(:albers, place(latitude, longitude), globe.from_degrees(spread))
  report.setup(rounding.chart(exact))
}

expect cone(:one, 38.72, -96.0, 5.695) == "39.00°N 96.00°W, parallels 33.00°N 45.00°N"

test "exactly halfway goes north, east and farther from the center" {
  expect cone(:one, 17.5, 179.5, 2.5) == "18.00°N 180.00°W, parallels 15.00°N 21.00°N"
  expect cone(:one, -17.5, -179.5, 0.5) == "17.00°S 179.00°W, parallels 18.00°S 16.00°S"
  expect cone(:half, -0.25, -0.25, 0.25) == "0.00°N 0.00°E, parallels 0.50°S 0.50°N"
  expect cone(:five, -87.5, 2.5, 2.5) == "85.00°S 5.00°E, parallels 90.00°S 80.00°S"
  expect cone(:ten, 5.0, -175.0, 55.0) == "10.00°N 170.00°W, parallels 50.00°S 70.00°N"
}

test "just short of halfway goes the other way" {
  expect cone(:one, 17.499999, 179.499999, 2.499999)
    == "17.00°N 179.00°E, parallels 15.00°N 19.00°N"
  expect cone(:one, -17.500001, -179.500001, 0.499999)
    == "18.00°S 180.00°W, parallels 18.00°S 18.00°S"
}

test "the parallels stop at a pole" {
  expect cone(:ten, 76.0, 0.0, 16.0) == "80.00°N 0.00°E, parallels 60.00°N 90.00°N"
  expect cone(:ten, -86.0, 0.0, 6.0) == "90.00°S 0.00°E, parallels 90.00°S 80.00°S"
}

test "rounding a round map leaves it alone" (rounding: Rounding, center: Place, spread: Spread) {
  once = rounding.chart(Chart.new(:albers, center, spread))
  expect rounding.chart(once) == once
}
