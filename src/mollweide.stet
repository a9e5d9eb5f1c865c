// Mollweide's equal-area ellipse.
import math { pi }
import ./geometry { Angles, Point, Stretch }

const half_height = (2.0).sqrt()
const half_width = 2.0 * half_height

// Where a parallel is drawn: its height and its half length, as shares of the ellipse's.
data Chord { height: F64, length: F64 }

// The parallel cuts off as large a share of the ellipse as it does of the globe. This solves
// `angle - sin(angle) = target` by Newton's method, for the angle that the cut-off part subtends.
fn chord_at(latitude: F64) -> Chord {
  from_pole = pi / 2.0 - latitude.abs()
  target = 2.0 * pi * (from_pole / 2.0).sin().powi(2)
  var angle = (6.0 * target).cbrt()

  // Nearer to the pole, that first guess is already more exact than a step could make it.
  if angle > 1e-3 {
    for _ in 0..4 {
      angle -= (angle - angle.sin() - target) / (2.0 * (angle / 2.0).sin().powi(2))
    }
  }

  Chord { height: (angle / 2.0).cos().copysign(latitude), length: (angle / 2.0).sin() }
}

pub fn project(angles: Angles) -> Point {
  chord = chord_at(angles.latitude)
  Point { x: half_width * chord.length * angles.longitude / pi, y: half_height * chord.height }
}

pub fn unproject(point: Point) -> Angles? {
  if (point.x / half_width).hypot(point.y / half_height) >= 1.0 { return none }

  angle = (point.y / half_height).asin()
  Angles {
    latitude: ((2.0 * angle + (2.0 * angle).sin()) / pi).asin(),
    longitude: pi * point.x / (half_width * angle.cos()),
  }
}

pub fn stretch(angles: Angles) -> Stretch {
  chord = chord_at(angles.latitude)
  eastward = half_width * chord.length / (pi * angles.latitude.cos())
  northward = 1.0 / eastward
  lean = 2.0 * angles.longitude / pi * chord.height / chord.length
  Stretch.sheared(eastward, northward, northward * lean)
}
