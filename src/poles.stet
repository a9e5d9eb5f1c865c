// What a ring that goes round the globe does at the poles.
import ./globe { Latitude, Place, full_turn, half_turn, quarter_turn, radians }
import ./rings { corner_after, offset_after }

// Returns how many times the ring goes round the globe eastward.
fn laps(corners: [Place]) -> Int {
  var turned = 0
  for at in 0..corners.size { turned += offset_after(corners, at) }
  turned / full_turn
}

// Returns whether the ring reaches the pole, and only by going there and back along one meridian.
fn is_slit_to(corners: [Place], pole: Latitude) -> Bool {
  tip = corners.first_where(corner => corner.latitude == pole) else return false
  for at, corner in corners {
    next = corner_after(corners, at)
    if pole != corner.latitude and pole != next.latitude { continue }
    if corner.longitude != tip.longitude or next.longitude != tip.longitude { return false }
  }

  true
}

// Returns the area between the equator and a ring, which is positive where it goes east in the
// north.
fn area_from_equator(corners: [Place]) -> F64 {
  var area = 0.0
  for at, corner in corners {
    (from, to) = (radians(corner.latitude), radians(corner_after(corners, at).latitude))
    half_rise = (to - from) / 2.0
    taper = if half_rise == 0.0 { 1.0 } else { half_rise.sin() / half_rise }
    area += radians(offset_after(corners, at)) * (from + half_rise).sin() * taper
  }

  area
}

// A ring that goes round the globe holds the pole that it's slit to, which is how data sets close
// one, or else the pole on its smaller side. Others hold neither.
pub fn held_by(corners: [Place]) -> Latitude? {
  count = laps(corners)
  if count % 2 == 0 { return none }
  if [-quarter_turn, quarter_turn].filter(pole => is_slit_to(corners, pole)) is [only] {
    return only
  }

  if area_from_equator(corners) / F64(count) >= 0.0 { quarter_turn } else { -quarter_turn }
}

// Corners to put in after the one at `after`.
pub data Detour { after: Size, corners: List<Place> }

// A wedge that's wider than half a turn is closed at its pole by an edge that has no length. Going
// the short way round, that edge would pass through all the longitudes that the wedge leaves free.
// Returns corners that take it back the way that the wedge came, which encloses the same places.
pub fn detour(corners: [Place]) -> Detour? {
  (pole, count) = (try held_by(corners), laps(corners))
  along_pole = List.filled_by(corners.size, at => at).filter(at => {
    corners[at].latitude == pole and corner_after(corners, at).latitude == pole
  })

  after = try along_pole.max_by(at => offset_after(corners, at) * count)
  offset = offset_after(corners, after)
  if count.abs() != 1 or offset * count <= 0 or offset == -half_turn { return none }

  way_back = offset - count * full_turn
  Detour {
    after,
    corners: [1, 2].map(thirds => Place {
      latitude: pole,
      longitude: globe.meridian(corners[after].longitude + way_back * thirds / 3),
    }),
  }
}
