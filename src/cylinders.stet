// Projections with straight, evenly spaced meridians, which are true along a standard parallel.
import math { pi }
import ./geometry { Angles, Point, Stretch }

pub type Kind = conformal | equidistant | equal_area

// `radius` is that of the standard parallel.
pub type Cylinder { kind: Kind, radius: F64 }

pub fn Cylinder.new(kind: Kind, standard_parallel: F64) -> Cylinder {
  Cylinder { kind, radius: standard_parallel.cos() }
}

pub fn Cylinder.project(self, angles: Angles) -> Point? {
  latitude = angles.latitude
  y = match @kind {
    :conformal if latitude.abs() >= pi / 2.0 => return none
    :conformal => @radius * latitude.tan().asinh()
    :equidistant => latitude
    :equal_area => latitude.sin() / @radius
  }

  Point { x: @radius * angles.longitude, y }
}

pub fn Cylinder.unproject(self, point: Point) -> Angles? {
  latitude = match @kind {
    :conformal => (point.y / @radius).sinh().atan()
    :equidistant if point.y.abs() <= pi / 2.0 => point.y
    :equal_area if (point.y * @radius).abs() <= 1.0 => (point.y * @radius).asin()
    :equidistant | :equal_area => return none
  }

  longitude = point.x / @radius
  if longitude.abs() <= pi { Angles { latitude, longitude } } else { none }
}

pub fn Cylinder.stretch(self, angles: Angles) -> Stretch {
  eastward = @radius / angles.latitude.cos()
  northward = match @kind {
    :conformal => eastward
    :equidistant => 1.0
    :equal_area => 1.0 / eastward
  }

  Stretch.along_axes(eastward, northward)
}
