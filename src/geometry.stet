// What the projections' formulas take and give. The globe has a radius of 1.

// A place in radians. Its longitude is measured from the map's central meridian.
pub data Angles { latitude: F64, longitude: F64 }

// A point on a flat map, with y pointing up.
pub data Point { x: F64, y: F64 }

// A tiny circle on the globe is drawn as an ellipse. These are the scales along its two axes.
pub data Stretch { most: F64, least: F64 }

pub fn Stretch.along_axes(one: F64, other: F64) -> Stretch {
  Stretch { most: max(one, other), least: min(one, other) }
}

pub fn Stretch.uniform(scale: F64) -> Stretch { Stretch { most: scale, least: scale } }

// A step east moves `along` the parallel. A step north moves `across` it, and `shear` along it.
pub fn Stretch.sheared(along: F64, across: F64, shear: F64) -> Stretch {
  most = ((along + across).hypot(shear) + (along - across).hypot(shear)) / 2.0
  Stretch { most, least: along * across / most }
}

// Returns the logarithm of how many times too large an area is drawn.
pub fn Stretch.log_area(self) -> F64 { (@most * @least).ln() }

// Returns the logarithm of how many times longer than wide a circle is drawn.
pub fn Stretch.log_shape(self) -> F64 { (@most / @least).ln() }
