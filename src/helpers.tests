// Shorthands that several modules' tests share.
import ./globe { Place }

pub fn place(latitude: F64, longitude: F64) -> Place {
  Place {
    latitude: globe.from_degrees(latitude),
    longitude: globe.meridian(globe.from_degrees(longitude)),
  }
}
