// Projections whose parallels are arcs around one apex.
//
// The formulas are for an apex in the north, and a southern cone is their mirror image. The apex is
// at the origin.
import math { pi }
import ./geometry { Angles, Point, Stretch }

// `spin` is the share of a full circle that a parallel takes up.
type Shape =
  | albers(spin: F64, polar_term: F64)
  | conformal(spin: F64, equator_radius: F64)
  | bonne(equator_radius: F64)

// `side` is 1 if the apex is in the north, and -1 if it's in the south.
pub type Cone { shape: Shape, side: F64 }

// A cone that's balanced on the equator is a cylinder, whose apex is infinitely far away. One with
// this much spin looks the same, and keeps area or shape just as exactly.
const least_spin = 1e-6

fn side_of(latitude: F64) -> F64 {
  if latitude < 0.0 { -1.0 } else { 1.0 }
}

// Returns 1 - sin(latitude), without losing its digits near the pole.
fn depth_below_pole(latitude: F64) -> F64 { 2.0 * (pi / 4.0 - latitude / 2.0).sin().powi(2) }

fn mercator_height(latitude: F64) -> F64 { latitude.tan().asinh() }

// The next two take their standard parallels.
pub fn Cone.albers(south: F64, north: F64) -> Cone {
  side = side_of(south + north)
  (first, second) = (side * south, side * north)
  spin = max((first.sin() + second.sin()) / 2.0, least_spin)
  polar_term = depth_below_pole(first) * (1.0 + first.sin() - 2.0 * spin)
  Cone { shape: :albers(spin, polar_term), side }
}

pub fn Cone.conformal(south: F64, north: F64) -> Cone {
  side = side_of(south + north)
  (first, second) = (side * south, side * north)

  // With a parallel at the pole, it's the polar stereographic map, and is true along the other.
  if max(first, second) >= pi / 2.0 {
    return Cone { shape: :conformal(1.0, 1.0 + min(first, second).sin()), side }
  }

  exact_spin = if (first - second).abs() < 1e-6 {
    first.sin()
  } else {
    (first.cos() / second.cos()).ln() / (mercator_height(second) - mercator_height(first))
  }

  spin = max(exact_spin, least_spin)
  equator_radius = first.cos() / spin * (spin * mercator_height(first)).exp()
  Cone { shape: :conformal(spin, equator_radius), side }
}

pub fn Cone.bonne(standard_parallel: F64) -> Cone {
  parallel = max(standard_parallel.abs(), least_spin)
  Cone { shape: :bonne(1.0 / parallel.tan() + parallel), side: side_of(standard_parallel) }
}

// A parallel as it's drawn.
data Arc { radius: F64, spin: F64 }

fn Shape.arc_at(self, latitude: F64) -> Arc {
  match self {
    :albers(spin, polar_term) => {
      Arc { radius: (polar_term + 2.0 * spin * depth_below_pole(latitude)).sqrt() / spin, spin }
    }
    :conformal(spin, equator_radius) => {
      Arc { radius: equator_radius * (-spin * mercator_height(latitude)).exp(), spin }
    }
    :bonne(equator_radius) => {
      // The radius can round to 0 at the pole, which is a point however it spins.
      radius = equator_radius - latitude
      Arc { radius, spin: if radius > 0.0 { latitude.cos() / radius } else { 1.0 } }
    }
  }
}

// Returns the parallel that is drawn this far from the apex, if there is one.
fn Shape.latitude_at(self, radius: F64) -> F64? {
  match self {
    :albers(spin, polar_term) => {
      depth = ((radius * spin).powi(2) - polar_term) / (2.0 * spin)
      if 0.0 <= depth <= 2.0 { (1.0 - depth).asin() } else { none }
    }
    :conformal(spin, equator_radius) => ((equator_radius / radius).ln() / spin).sinh().atan()
    :bonne(equator_radius) => {
      latitude = equator_radius - radius
      if latitude.abs() <= pi / 2.0 { latitude } else { none }
    }
  }
}

pub fn Cone.project(self, angles: Angles) -> Point? {
  latitude = @side * angles.latitude
  if @shape is :conformal(_, _) and latitude <= -pi / 2.0 { return none }

  arc = @shape.arc_at(latitude)
  turn = arc.spin * angles.longitude
  Point { x: arc.radius * turn.sin(), y: -@side * arc.radius * turn.cos() }
}

pub fn Cone.unproject(self, point: Point) -> Angles? {
  latitude = try @shape.latitude_at(point.x.hypot(point.y))
  longitude = point.x.atan2(-@side * point.y) / @shape.arc_at(latitude).spin
  if longitude.abs() <= pi { Angles { latitude: @side * latitude, longitude } } else { none }
}

pub fn Cone.stretch(self, angles: Angles) -> Stretch {
  latitude = @side * angles.latitude
  arc = @shape.arc_at(latitude)
  eastward = arc.spin * arc.radius / latitude.cos()
  match @shape {
    :albers(_, _) => Stretch.along_axes(eastward, 1.0 / eastward)
    :conformal(_, _) => Stretch.uniform(eastward)
    :bonne(_) => Stretch.sheared(1.0, 1.0, angles.longitude * (arc.spin - latitude.sin()))
  }
}
