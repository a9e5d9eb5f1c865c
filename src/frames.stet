// Chooses the part of a chart that a picture shows.
import ./charts { Chart }
import ./geometry { Point }
import ./globe { Place, degree, half_turn }
import ./survey { Survey }

// A picture is four pixels wide for every three that it's high.
pub type Width = Int where 16 <= it <= 8000

pub data Frame { middle: Point, pixel_size: F64, width: Width }

pub fn Frame.height(self) -> Int { @width * 3 / 4 }

// Returns the point at the middle of a pixel. Rows count from the top.
pub fn Frame.point_at(self, column: Int, row: Int) -> Point {
  Point {
    x: @middle.x + (F64(column) + 0.5 - F64(@width) / 2.0) * @pixel_size,
    y: @middle.y - (F64(row) + 0.5 - F64(@height()) / 2.0) * @pixel_size,
  }
}

// Returns the column and the row of the pixel that has this point, if the frame shows it.
pub fn Frame.pixel_at(self, point: Point) -> (Int, Int)? {
  column = (point.x - @middle.x) / @pixel_size + F64(@width) / 2.0
  row = (@middle.y - point.y) / @pixel_size + F64(@height()) / 2.0
  (try column.floor().to_int(0, @width - 1), try row.floor().to_int(0, @height() - 1))
}

// `room` is the size of the frame as a multiple of the points'.
fn around(points: [Point], room: F64, width: Width) -> Frame {
  var low = points[0], high = points[0]
  for point in points {
    low = Point { x: min(low.x, point.x), y: min(low.y, point.y) }
    high = Point { x: max(high.x, point.x), y: max(high.y, point.y) }
  }

  middle = Point { x: (low.x + high.x) / 2.0, y: (low.y + high.y) / 2.0 }
  unscaled = Frame { middle, pixel_size: 1.0, width }
  tightest = max((high.x - low.x) / F64(width), (high.y - low.y) / F64(unscaled.height()))
  Frame { ..unscaled, pixel_size: tightest * room }
}

// The samples count too, since an outline isn't always the outermost part of its region's map.
pub fn close_up(chart: Chart, survey: Survey, width: Width) -> Frame {
  places = survey.border + survey.samples.map(sample => sample.place)
  around(places.filter_map(place => chart.project(place)), 1.14, width)
}

// A map that keeps shapes goes on forever, so its frame ends at about this scale.
const largest_scale = 5.0

pub fn whole_globe(chart: Chart, width: Width) -> Frame {
  var points = List<Point>()
  for latitude in -90..=90 by 2 {
    for east in -180..=180 by 2 {
      // The east edge of the map is just short of the seam.
      longitude = globe.meridian(chart.center.longitude + min(east * degree, half_turn - 1))
      place = Place { latitude: latitude * degree, longitude }
      point = chart.project(place) else continue
      if chart.projection.keeps != :shape or chart.stretch(place).most <= largest_scale {
        points.push(point)
      }
    }
  }

  around(points, 1.05, width)
}
