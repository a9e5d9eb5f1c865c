// Works backward from each pixel to the globe, and counts what it finds.
import parallel
import ./charts { Chart }
import ./frames { Frame }
import ./geometry { Point }
import ./globe { Place }
import ./region { Region }

pub type Pixel = inside(Place) | outside(Place) | off_globe

pub data Counts { inside: Int, outside: Int, off_globe: Int }

// The pixels are in rows, from the top left.
pub type Raster { pub readonly frame: Frame, pub readonly pixels: List<Pixel> }
  claim @pixels.size == @frame.width * @frame.height()

fn look_up(chart: Chart, region: Region, point: Point) -> Pixel {
  claim match result {
    :inside(place) => chart.unproject(point) == place and region.contains(place)
    :outside(place) => chart.unproject(point) == place and not region.contains(place)
    :off_globe => chart.unproject(point) is none
  }

  place = chart.unproject(point) else return :off_globe
  if region.contains(place) { :inside(place) } else { :outside(place) }
}

pub fn Raster.new(chart: Chart, region: Region, frame: Frame) -> Raster {
  claim every at, pixel in result.pixels {
    pixel == look_up(chart, region, frame.point_at(at % frame.width, at / frame.width))
  }

  pixels = parallel.filled_by(frame.width * frame.height(), at => {
    look_up(chart, region, frame.point_at(at % frame.width, at / frame.width))
  })

  Raster { frame, pixels }
}

pub fn Raster.counts(self) -> Counts {
  // Each pixel is counted exactly once, as what it is.
  claim result.inside + result.outside + result.off_globe == @frame.width * @frame.height()
  claim result.inside == @pixels.count(pixel => pixel is :inside(_))
  claim result.outside == @pixels.count(pixel => pixel is :outside(_))
  claim result.off_globe == @pixels.count(pixel => pixel is :off_globe)

  var counts = Counts { inside: 0, outside: 0, off_globe: 0 }
  for pixel in @pixels {
    match pixel {
      :inside(_) => counts.inside += 1
      :outside(_) => counts.outside += 1
      :off_globe => counts.off_globe += 1
    }
  }

  counts
}

// Returns none beyond the frame.
pub fn Raster.at(self, column: Int, row: Int) -> Pixel? {
  if not (0 <= column < @frame.width and 0 <= row < @frame.height()) { return none }
  @pixels[row * @frame.width + column]
}
