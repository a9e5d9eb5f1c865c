// The range of longitudes that a region takes up, wherever the date line falls.
import ./globe { Longitude, full_turn, half_turn }

// The meridians from `west` to `width` east of it.
pub data Span { west: Longitude, width: Size }

// Returns how far east `to` is from `from`, going the long way round if need be.
pub fn eastward(from: Longitude, to: Longitude) -> Int {
  if to >= from { to - from } else { to - from + full_turn }
}

pub fn Span.circles_globe(self) -> Bool { @width >= full_turn }

// Returns the meridian that is `distance` east of the west end.
pub fn Span.meridian_at(self, distance: Int) -> Longitude { globe.meridian(@west + distance) }

// Rounds east, since a map includes its west edge and not its east one.
pub fn Span.middle(self) -> Longitude { @meridian_at((@width + 1) / 2) }

// A map with a central meridian is cut open along the opposite one. Returns whether that cut
// misses the span.
pub fn Span.stays_whole_around(self, center: Longitude) -> Bool {
  // A map that's centered on the span never cuts it, unless it goes all the way round.
  claim if center == @middle() and @width < full_turn { result }

  globe.offset(center, @west) + @width < half_turn
}

// Returns the meridian where the widest gap between the parts ends, or none if there's no gap.
fn end_of_widest_gap(parts: [Span]) -> Longitude? {
  // The sweep starts with what the easternmost part covers beyond the date line.
  var covered_to = (try parts.map(part => part.west + part.width).max()) - full_turn
  var widest = 0, end: Longitude? = none
  for part in parts.sorted_by(part => part.west) {
    if part.west - covered_to > widest {
      widest = part.west - covered_to
      end = part.west
    }

    covered_to = max(covered_to, part.west + part.width)
  }

  end
}

// Returns the narrowest span that holds all the parts.
pub fn around(parts: [Span]) -> Span {
  // No stripes: on a map that's said to keep the span whole, each part's east end is drawn exactly
  // its width to the right of its west end, and not at the other side of the map.
  claim every center: Longitude {
    every part in parts {
      if result.stays_whole_around(center) {
        globe.offset(center, part.meridian_at(part.width))
          == globe.offset(center, part.west) + part.width
      }
    }
  }

  west = end_of_widest_gap(parts) else return Span { west: -half_turn, width: full_turn }
  var width: Size = 0
  for at, part in parts {
    // The span holds every part so far, whichever meridian was chosen for its west end.
    invariant every done in parts[..at] { eastward(west, done.west) + done.width <= width }

    width = max(width, eastward(west, part.west) + part.width)
  }

  Span { west, width }
}
