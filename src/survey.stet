// All that's worked out about a region once, before any projection is tried.
import vectors { Vec3 }
import ./charts { Spread }
import ./coasts { Coast }
import ./edges { Edge }
import ./globe { Latitude, Longitude, Place, degree, half_turn, quarter_turn }
import ./region { Region, has_no_stripe_along }
import ./samples { Sample }
import ./trimming { Remains }

pub type Survey {
  pub readonly region: Region,
  pub readonly samples: List<Sample>,
  pub readonly area: F64,            // on a globe of radius 1
  pub readonly border: List<Place>,  // along its coasts, at most a degree apart
  border_positions: List<Vec3<F64>>,
}

fn places_along(coast: Coast) -> List<Place> {
  var places = List<Place>()
  for at, corner in coast.corners {
    places.push(corner)
    edge = Edge.between(corner, coast.corners.get(at + 1) else break, coast.ring)
    rise = edge.east_latitude - edge.west_latitude
    steps = max(edge.span.width, rise.abs()).ceil_div(degree)
    for step in 1..steps {
      places.push(Place {
        latitude: edge.west_latitude + rise * step / steps,
        longitude: edge.span.meridian_at(edge.span.width * step / steps),
      })
    }
  }

  places
}

// Returns none if the land has no area.
pub fn of(take land: Remains) -> Survey? {
  claim if result is some(made) {
    identical(made.region.coasts, (old land).coasts) and every center: Longitude {
      if made.region.span.stays_whole_around(center) {
        has_no_stripe_along(made.region.coasts, center)
      }
    }
  }

  region = Region.new(land)
  found = samples.of(region)
  if found.is_empty() { return none }

  border = region.coasts.flat_map(places_along)
  Survey {
    region,
    area: found.sum(sample => sample.area),
    samples: found,
    border_positions: border.map(place => place.position()),
    border,
  }
}

// Returns the mean of `value` over the region, weighted by true area.
pub fn Survey.mean(self, value: fn(Place) -> F64) -> F64 {
  @samples.sum(sample => sample.area * value(sample.place)) / @area
}

// Returns the latitudes of the southernmost and northernmost samples.
pub fn Survey.latitudes(self) -> (Latitude, Latitude) {
  sorted = @samples.map(sample => sample.place.latitude).sorted()
  (sorted[0], sorted[sorted.size - 1])
}

// Returns the place at the region's mean latitude, halfway along its span.
pub fn Survey.middle(self) -> Place {
  claim result.longitude == @region.span.middle()

  Place {
    latitude: globe.from_degrees(@mean(place => globe.degrees(place.latitude))),
    longitude: @region.span.middle(),
  }
}

fn place_above(point: Vec3<F64>) -> Place {
  Place {
    latitude: globe.from_degrees(point.z.atan2(point.x.hypot(point.y)).to_degrees()),
    longitude: globe.meridian(globe.from_degrees(point.y.atan2(point.x).to_degrees())),
  }
}

// Returns the place above the region's center of mass, which is a pole for a polar cap.
pub fn Survey.centroid(self) -> Place {
  x = @mean(place => place.position().x)
  y = @mean(place => place.position().y)
  z = @mean(place => place.position().z)
  place_above(Vec3 { x, y, z })
}

// Only a region that barely fits, or barely fails to, can take this many.
const most_enclosing_steps = 4000

// Looks for a center that the whole border is less than this many degrees from, which is under 90.
//
// The best one is above the point of the border's convex hull that's nearest to the globe's center.
// This moves toward that point by Gilbert's algorithm, and stops as soon as it has one that will
// do.
pub fn Survey.enclosing_center(self, degrees: F64) -> Place? {
  least = degrees.to_radians().cos()
  var nearest = @border_positions[0]
  for _ in 0..most_enclosing_steps {
    // No center keeps the border higher above its horizon than any point of the hull is long.
    if nearest.length() <= least { break }

    farthest = try @border_positions.min_by(position => position.dot(nearest))
    if farthest.dot(nearest) > least * nearest.length() { return place_above(nearest) }

    step = farthest - nearest
    nearest += step.scale(-nearest.dot(step) / step.length_squared())
  }

  none
}

// A cone's error grows with the square of the distance from its center, so it's least when the
// standard parallels are one standard deviation away.
pub fn Survey.spread(self) -> Spread {
  middle = @middle().latitude
  deviation = @mean(place => globe.degrees(place.latitude - middle).powi(2)).sqrt()
  min(globe.from_degrees(deviation), charts.widest_spread)
}

pub fn Survey.reaches_pole(self, pole: Latitude) -> Bool {
  require pole.abs() == quarter_turn

  @region.contains(Place { latitude: pole, longitude: 0 })
    or @border.any(place => place.latitude == pole)
}

// Returns whether all of the region is less than this many degrees from `center`.
pub fn Survey.is_within(self, degrees: F64, center: Place) -> Bool {
  opposite = Place {
    latitude: -center.latitude,
    longitude: globe.meridian(center.longitude + half_turn),
  }

  (toward, least) = (center.position(), degrees.to_radians().cos())
  not @region.contains(opposite) and @border_positions.all(position => position.dot(toward) > least)
}
