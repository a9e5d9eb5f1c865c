// Rounds a map's center and parallels to numbers that an atlas would print.
import ./charts { Chart }
import ./globe { Longitude, Place, degree }

// What --round takes. Each step divides a quarter turn and the widest spread, so rounding never
// goes past either.
pub table Rounding | written: Str | step: Int {
  half             | "0.5"        | degree / 2
  one              | "1"          | degree
  five             | "5"          | 5 * degree
  ten              | "10"         | 10 * degree
}

// Returns the nearest multiple of the step. Exactly halfway goes up, which is north or east.
fn Rounding.nearest(self, angle: Int) -> Int { (angle + @step / 2).floor_div(@step) * @step }

pub fn Rounding.meridian(self, longitude: Longitude) -> Longitude {
  globe.meridian(@nearest(longitude))
}

pub fn Rounding.chart(self, exact: Chart) -> Chart {
  center = Place {
    latitude: @nearest(exact.center.latitude),
    longitude: @meridian(exact.center.longitude),
  }

  Chart.new(exact.projection, center, @nearest(exact.spread))
}
