// The projections, and a chart, which is one of them set up around a center.
import ./cones { Cone }
import ./cylinders { Cylinder }
import ./geometry { Angles, Point, Stretch }
import ./globe { Place, degree, quarter_turn, radians }
import ./mollweide
import ./span { Span }
import ./views { View }

pub type Keeps = area | shape | neither

// A map with a seam is cut open along the meridian opposite its center. Maps that score the same
// are ranked in this order.
pub table Projection     | title: Str                     | keeps: Keeps | has_seam: Bool {
  azimuthal_equal_area   | "Lambert azimuthal equal-area" | :area        | false
  stereographic          | "Stereographic"                | :shape       | false
  azimuthal_equidistant  | "Azimuthal equidistant"        | :neither     | false
  orthographic           | "Orthographic"                 | :neither     | false
  albers                 | "Albers equal-area conic"      | :area        | true
  conformal_conic        | "Lambert conformal conic"      | :shape       | true
  bonne                  | "Bonne"                        | :area        | true
  transverse_mercator    | "Transverse Mercator"          | :shape       | false
  mercator               | "Mercator"                     | :shape       | true
  cylindrical_equal_area | "Cylindrical equal-area"       | :area        | true
  equirectangular        | "Equirectangular"              | :neither     | true
  mollweide              | "Mollweide"                    | :area        | true
}

type Formulas = view(View) | cone(Cone) | cylinder(Cylinder) | mollweide

pub const widest_spread = 60 * degree

// How far a cone's two standard parallels are from its center.
pub type Spread = Int where 0 <= it <= widest_spread

pub type Chart {
  pub readonly projection: Projection,
  pub readonly center: Place,
  pub readonly spread: Spread,
  formulas: Formulas,
}

// An angle is printed in degrees, to this many decimals.
pub const angle_decimals = 2

// Half of the last of those digits.
const half_digit = degree / (10).pow(angle_decimals) / 2

pub fn prints_as_pole(latitude: Int) -> Bool { latitude.abs() >= quarter_turn - half_digit }

pub fn prints_as_equator(latitude: Int) -> Bool { latitude.abs() < half_digit }

fn cone_parallel(latitude: Int) -> Int {
  if prints_as_pole(latitude) { latitude.sign() * quarter_turn } else { latitude }
}

// Returns those of a cone, the southern one first.
pub fn standard_parallels(center: Place, spread: Spread) -> (Int, Int) {
  (cone_parallel(center.latitude - spread), cone_parallel(center.latitude + spread))
}

// A cylinder at a pole has no width. It gets no score, but it still needs a picture.
const highest_cylinder = 90 * degree - degree / 1000

pub fn Chart.new(projection: Projection, center: Place, spread: Spread = 0) -> Chart {
  latitude = radians(center.latitude)
  parallel = radians(center.latitude.clamp(-highest_cylinder, highest_cylinder))
  (south, north) = standard_parallels(center, spread)
  formulas: Formulas = match projection {
    :azimuthal_equal_area => :view(View.new(:equal_area, latitude))
    :stereographic => :view(View.new(:stereographic, latitude))
    :azimuthal_equidistant => :view(View.new(:equidistant, latitude))
    :orthographic => :view(View.new(:orthographic, latitude))
    :albers => :cone(Cone.albers(radians(south), radians(north)))
    :conformal_conic => :cone(Cone.conformal(radians(south), radians(north)))
    :bonne => :cone(Cone.bonne(latitude))
    :transverse_mercator => :view(View.new(:transverse_mercator, latitude))
    :mercator => :cylinder(Cylinder.new(:conformal, parallel))
    :cylindrical_equal_area => :cylinder(Cylinder.new(:equal_area, parallel))
    :equirectangular => :cylinder(Cylinder.new(:equidistant, parallel))
    :mollweide => :mollweide
  }

  Chart { projection, center, spread, formulas }
}

// Returns whether each place would be stretched just the same if the center were on any other
// meridian, which would only turn or slide the map.
pub fn Chart.is_alike_on_every_meridian(self) -> Bool {
  match @projection {
    :albers | :conformal_conic | :mercator | :cylindrical_equal_area | :equirectangular => true
    :azimuthal_equal_area | :stereographic | :azimuthal_equidistant | :orthographic => {
      @center.latitude.abs() == quarter_turn
    }
    :bonne | :transverse_mercator | :mollweide => false
  }
}

// Moves the chart to the middle meridian of the land, if every meridian scores alike for it.
pub fn Chart.on_middle_if_alike(self, land: Span) -> Chart {
  if not @is_alike_on_every_meridian() { return self }

  Chart.new(@projection, Place { ..@center, longitude: land.middle() }, @spread)
}

// The formulas only see longitudes from the center, so they can't tell where the date line is.
fn Chart.angles_of(self, place: Place) -> Angles {
  Angles {
    latitude: radians(place.latitude),
    longitude: radians(globe.offset(@center.longitude, place.longitude)),
  }
}

// Returns where a place is drawn, or none if this chart can't show it.
pub fn Chart.project(self, place: Place) -> Point? {
  angles = @angles_of(place)
  match @formulas {
    :view(view) => view.project(angles)
    :cone(cone) => cone.project(angles)
    :cylinder(cylinder) => cylinder.project(angles)
    :mollweide => mollweide.project(angles)
  }
}

// Returns the place that is drawn at a point, or none if the point is off the globe.
pub fn Chart.unproject(self, point: Point) -> Place? {
  angles = try match @formulas {
    :view(view) => view.unproject(point)
    :cone(cone) => cone.unproject(point)
    :cylinder(cylinder) => cylinder.unproject(point)
    :mollweide => mollweide.unproject(point)
  }

  Place {
    latitude: globe.from_degrees(angles.latitude.to_degrees()),
    longitude: globe.meridian(
      @center.longitude + globe.from_degrees(angles.longitude.to_degrees())
    ),
  }
}

// Returns the stretching at a place that this chart shows.
pub fn Chart.stretch(self, place: Place) -> Stretch {
  // Only a view draws a pole like any other place. Elsewhere the stretching there is infinite or
  // has no one value, so it's taken from the nearest place.
  latitude = place.latitude.clamp(1 - quarter_turn, quarter_turn - 1)
  angles = @angles_of(Place { ..place, latitude })
  match @formulas {
    :view(view) => view.stretch(@angles_of(place))
    :cone(cone) => cone.stretch(angles)
    :cylinder(cylinder) => cylinder.stretch(angles)
    :mollweide => mollweide.stretch(angles)
  }
}
