// Places on a spherical globe. Angles are whole millionths of a degree (about 11 cm), so that
// going round the globe is exact, and the date line is a meridian like any other.
import math { pi }
import vectors { Vec3, vec3 }

pub const degree = 1_000_000
pub const quarter_turn = 90 * degree
pub const half_turn = 180 * degree
pub const full_turn = 360 * degree

pub type Latitude = Int where -quarter_turn <= it <= quarter_turn
pub type Longitude = Int where -half_turn <= it < half_turn
pub data Place { latitude: Latitude, longitude: Longitude }

// Returns the meridian that is `angle` east of Greenwich, going round as often as it takes.
pub fn meridian(angle: Int) -> Longitude {
  claim (result - angle) % full_turn == 0

  (angle + half_turn).floor_mod(full_turn) - half_turn
}

// Returns how far east `to` is from `from`, the short way round. It's negative if that's west.
pub fn offset(from: Longitude, to: Longitude) -> Longitude {
  claim (from + result - to) % full_turn == 0

  meridian(to - from)
}

pub fn radians(angle: Int) -> F64 { F64(angle) * (pi / F64(half_turn)) }

pub fn degrees(angle: Int) -> F64 { F64(angle) / F64(degree) }

// Returns the nearest whole angle.
pub fn from_degrees(angle: F64) -> Int {
  (angle * F64(degree)).round().to_int() else panic("an angle isn't a finite number")
}

// Returns where the place is in space, on a globe of radius 1 with its north pole on the z axis.
pub fn Place.position(self) -> Vec3<F64> {
  (latitude, longitude) = (radians(@latitude), radians(@longitude))
  vec3(latitude.cos() * longitude.cos(), latitude.cos() * longitude.sin(), latitude.sin())
}

expect offset(179 * degree, -179 * degree) == 2 * degree
expect offset(-179 * degree, 179 * degree) == -2 * degree
expect meridian(half_turn) == -half_turn
expect from_degrees(-17.5) == -17_500_000
