// The outlines and holes that a region is made of, whichever kind of file they came from.
import ./globe { Place }

// A closed line: its last corner joins its first.
//
// A hole erases the outlines before it. If it's part of a polygon, it erases only that polygon's.
// The rings of one polygon come one after another.
pub data Ring { is_hole: Bool = false, corners: List<Place>, polygon: Size? = none }

pub spec fn has_no_hole(rings: [Ring]) -> Bool {
  every ring in rings { not ring.is_hole }
}

// Returns the corner that follows this one. The first follows the last.
pub fn corner_after<T: Copy>(corners: [T], at: Int) -> T { corners[(at + 1) % corners.size] }

// Returns how far east the edge that leaves this corner goes.
pub fn offset_after(corners: [Place], at: Int) -> Int {
  globe.offset(corners[at].longitude, corner_after(corners, at).longitude)
}

// Returns each corner's longitude with no jump at the date line, and then the first's once more.
// That ends whole turns from where it began if the ring goes round the globe.
pub fn unwound_longitudes(corners: [Place]) -> List<Int> {
  var longitudes = List.filled(corners.size + 1, Int(corners[0].longitude))
  for at in 0..corners.size {
    longitudes[at + 1] = longitudes[at] + offset_after(corners, at)
  }

  longitudes
}
