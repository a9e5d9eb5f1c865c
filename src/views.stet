// Projections that turn the globe until their center faces the viewer: the azimuthal ones, and
// transverse Mercator.
import math { pi }
import vectors { Vec3, vec3 }
import ./geometry { Angles, Point, Stretch }

pub type Kind = equal_area | stereographic | equidistant | orthographic | transverse_mercator

// The sine and cosine are of the center's latitude.
pub type View { kind: Kind, sine: F64, cosine: F64 }

pub fn View.new(kind: Kind, latitude: F64) -> View {
  View { kind, sine: latitude.sin(), cosine: latitude.cos() }
}

// A place that's nearer than this to where a map is infinite counts as being at that point.
const tolerance = 1e-12

// Returns the place's position, where x is to the right, y is up and z is toward the viewer.
fn View.turn(self, angles: Angles) -> Vec3<F64> {
  (height, radius) = (angles.latitude.sin(), angles.latitude.cos())
  depth = radius * angles.longitude.cos()
  vec3(
    radius * angles.longitude.sin(),
    @cosine * height - @sine * depth,
    @sine * height + @cosine * depth,
  )
}

fn View.turn_back(self, position: Vec3<F64>) -> Angles {
  height = @cosine * position.y + @sine * position.z
  depth = @cosine * position.z - @sine * position.y
  Angles { latitude: height.atan2(position.x.hypot(depth)), longitude: position.x.atan2(depth) }
}

// Returns the angle between a position and the center.
fn arc_to(position: Vec3<F64>) -> F64 { position.xy().length().atan2(position.z) }

pub fn View.project(self, angles: Angles) -> Point? {
  position = @turn(angles)
  arc = arc_to(position)
  radius = match @kind {
    :equal_area => 2.0 * (arc / 2.0).sin()
    :stereographic if arc < pi - tolerance => 2.0 * (arc / 2.0).tan()
    :equidistant => arc
    :orthographic if position.z > 0.0 => arc.sin()
    :stereographic | :orthographic => return none
    :transverse_mercator => {
      girth = position.y.hypot(position.z)
      if girth < tolerance { return none }
      return Point { x: (position.x / girth).asinh(), y: position.y.atan2(position.z) }
    }
  }

  direction = position.y.atan2(position.x)
  Point { x: radius * direction.cos(), y: radius * direction.sin() }
}

pub fn View.unproject(self, point: Point) -> Angles? {
  radius = point.x.hypot(point.y)
  arc = match @kind {
    :equal_area if radius <= 2.0 => 2.0 * (radius / 2.0).asin()
    :stereographic => 2.0 * (radius / 2.0).atan()
    :equidistant if radius <= pi => radius
    :orthographic if radius < 1.0 => radius.asin()
    :transverse_mercator if point.y.abs() <= pi => {
      girth = 1.0 / point.x.cosh()
      return @turn_back(vec3(point.x.tanh(), girth * point.y.sin(), girth * point.y.cos()))
    }
    :equal_area | :equidistant | :orthographic | :transverse_mercator => return none
  }

  shrink = if radius == 0.0 { 1.0 } else { arc.sin() / radius }
  @turn_back(vec3(point.x * shrink, point.y * shrink, arc.cos()))
}

pub fn View.stretch(self, angles: Angles) -> Stretch {
  position = @turn(angles)
  arc = arc_to(position)
  match @kind {
    :equal_area => Stretch.along_axes((arc / 2.0).cos(), 1.0 / (arc / 2.0).cos())
    :stereographic => Stretch.uniform(1.0 / (arc / 2.0).cos().powi(2))
    :equidistant => Stretch.along_axes(1.0, if arc == 0.0 { 1.0 } else { arc / arc.sin() })
    :orthographic => Stretch.along_axes(position.z, 1.0)
    :transverse_mercator => Stretch.uniform(1.0 / position.y.hypot(position.z))
  }
}
