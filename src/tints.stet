// Turns local stretching into a color. The hue is the kind of error, and the depth is its size.
import colors { Color }
import ./geometry { Stretch }
import ./scores { Favor }

// The hue is an angle in the Oklab color space, in degrees.
pub table Fault | label: Str           | hue: F64 {
  enlarged      | "drawn too large"    | 40.0
  shrunk        | "drawn too small"    | 245.0
  squashed      | "drawn out of shape" | 320.0
}

pub const deepest = 8
pub type Depth = Int where 0 <= it <= deepest
pub data Tint { fault: Fault, depth: Depth }

// A tint's depth is the number of `steps` that its error reaches. Maps that share a scale can be
// compared by eye.
pub type Scale { favor: Favor, pub readonly steps: [F64; deepest] }

// Returns the error for a percentage in the series 1, 2, 5, 10, 20, where rung 0 is 1%.
fn ladder(rung: Int) -> F64 {
  ([1.0, 2.0, 5.0][rung.floor_mod(3)] * (10.0).powi(rung.floor_div(3) - 2)).log1p()
}

// Errors below this are the arithmetic's, and not the map's.
const lowest_rung = -18

// Starts the scale a little below the best map's error, so that even that map shows a pattern.
pub fn Scale.new(favor: Favor, best_error: F64) -> Scale {
  var first = lowest_rung
  while ladder(first + 1) <= best_error / 2.0 { first += 1 }

  var steps = [0.0; deepest]
  for at in 0..deepest { steps[at] = ladder(first + at) }
  Scale { favor, steps }
}

// An area's error is measured from `mean_log_area`, as it is in the map's score.
pub fn Scale.tint(self, stretch: Stretch, mean_log_area: F64) -> Tint {
  (area, shape) = (stretch.log_area() - mean_log_area, stretch.log_shape())
  fault: Fault = if @favor.blend(0.0, shape) > @favor.blend(area, 0.0) {
    :squashed
  } else if area < 0.0 {
    :shrunk
  } else {
    :enlarged
  }

  // On a map's very rim the error can be infinite or NaN, which is below no step.
  error = @favor.blend(area, shape)
  Tint { fault, depth: @steps.find_where(step => error < step) else deepest }
}

// Outside the region the tint is faded, so that the region stands out.
pub fn Tint.color(self, is_dark_square: Bool, is_inside: Bool) -> Color {
  share = F64(@depth) / F64(deepest)
  (lightness, chroma) = if is_inside {
    (0.99 - 0.44 * share, 0.18 * share.pow(0.8))
  } else {
    (0.90 - 0.16 * share, 0.065 * share)
  }

  hue = @fault.hue.to_radians()
  shade = if not is_dark_square { 0.0 } else if is_inside { 0.075 } else { 0.055 }
  colors.oklab(lightness - shade, chroma * hue.cos(), chroma * hue.sin())
}
