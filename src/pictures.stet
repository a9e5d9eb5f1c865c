// Paints a raster as a checkered, tinted map, and writes it as PPM.
import colors { Color }
import parallel
import ./globe { Place }
import ./rasters { Counts, Pixel, Raster }
import ./tints { Tint }

// The colors are in rows, from the top left.
pub data Picture { width: Int, height: Int, colors: List<Color>, counts: Counts }

pub const off_globe_color = colors.rgb(28, 34, 48)
pub const ink = colors.rgb(20, 20, 24)

// `square` has to go into half a turn, or two squares of one color would meet at the date line.
fn is_dark_square(place: Place, square: Int) -> Bool {
  require square > 0, globe.half_turn % square == 0

  (place.latitude.floor_div(square) + place.longitude.floor_div(square)) % 2 == 0
}

fn has_neighbor(raster: Raster, column: Int, row: Int, matches: fn(Pixel) -> Bool) -> Bool {
  [(-1, 0), (1, 0), (0, -1), (0, 1)].any(((right, down)) => {
    raster.at(column + right, row + down) is some(pixel) and matches(pixel)
  })
}

// The region's outline is inked wherever an inside pixel meets an outside one. No line is ever
// drawn from one corner to the next, so none can run across the map.
pub fn paint(raster: Raster, square: Int, tint_at: pure fn(Place) -> Tint) -> Picture {
  width = raster.frame.width
  painted = parallel.filled_by(raster.pixels.size, at => {
    (column, row) = (at % width, at / width)
    match raster.pixels[at] {
      :off_globe => off_globe_color
      :inside(_) if has_neighbor(raster, column, row, pixel => pixel is :outside(_)) => ink
      :outside(_) if has_neighbor(raster, column, row, pixel => pixel is :inside(_)) => ink
      :inside(place) => tint_at(place).color(is_dark_square(place, square), true)
      :outside(place) => tint_at(place).color(is_dark_square(place, square), false)
    }
  })

  Picture { width, height: raster.frame.height(), colors: painted, counts: raster.counts() }
}

// Inks a pixel that an outline passes through, if no pixel near it is inside. That shows an islet
// or a cape that's thinner than a pixel. The counts don't change.
pub fn Picture.mark_speck(edit self, raster: Raster, column: Int, row: Int) {
  if raster.at(column, row) is some(:outside(_))
      and not has_neighbor(raster, column, row, pixel => pixel is :inside(_)) {
    @colors[row * @width + column] = ink
  }
}

pub fn Picture.ppm(self) -> List<u8> {
  var bytes = concat(["P6\n{@width} {@height}\n255\n"])
  for color in @colors { bytes.extend([color.red(), color.green(), color.blue()]) }
  bytes
}
