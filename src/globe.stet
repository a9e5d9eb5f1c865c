// Places on a spherical globe. Angles are whole millionths of a degree (about 11 cm), so that
// going round the globe is exact, and the date line is a meridian like any other.
import math { pi }

pub const degree = 1_000_000
pub const quarter_turn = 90 * degree
pub const half_turn = 180 * degree
pub const full_turn = 360 * degree

pub type Latitude = Int where -quarter_turn <= it <= quarter_turn
pub type Longitude = Int where -half_turn <= it < half_turn
pub data Place { latitude: Latitude, longitude: Longitude }

// Returns the meridian that is `angle` east of Greenwich, going round as often as it takes.
pub fn meridian(angle: Int) -> Longitude {
  claim (result - angle) % full_turn == 0

  (angle + half_turn).floor_mod(full_turn) - half_turn
}

// Returns how far east `to` is from `from`, the short way round. It's negative if that's west.
pub fn offset(from: Longitude, to: Longitude) -> Longitude { meridian(to - from) }

pub fn radians(angle: Int) -> F64 { F64(angle) * (pi / F64(half_turn)) }

// Returns the nearest whole angle.
pub fn from_degrees(degrees: F64) -> Int {
  (degrees * F64(degree)).round().to_int() else panic("an angle isn't a finite number")
}

expect offset(179 * degree, -179 * degree) == 2 * degree
expect offset(-179 * degree, 179 * degree) == -2 * degree
expect meridian(half_turn) == -half_turn
expect from_degrees(-17.5) == -17_500_000
