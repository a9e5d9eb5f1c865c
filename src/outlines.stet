// Reads the editor's file of outlines. README.md describes the format.
import ./globe { Place, full_turn, half_turn, quarter_turn }
import ./poles
import ./rings { Ring, corner_after }

const whole_turn_message: Text =
  "the edge from this corner to the next could span 0 or 360 degrees of "
    + "longitude, so add corners along the way, or write both longitudes alike"

pub table Problem | message: Str {
  not_utf8        | "this line isn't UTF-8 text"
  no_outline      | "expected a line that says `outline` first"
  not_a_corner    | "expected `outline`, `hole`, or a latitude and a longitude in degrees"
  corner_as_name  | "a name can't be two numbers, so put this corner on a line of its own"
  bad_latitude    | "a latitude is from -90 to 90, and comes before its longitude"
  bad_longitude   | "a longitude is from -360 to 360"
  too_few_corners | "an outline or a hole needs at least three corners"
  no_short_way    | "this corner is 180 degrees of longitude from the next, so add one between them"
  whole_turn      | whole_turn_message
}

pub data Mistake { line: Int, problem: Problem }

// A corner as it was written. A place alone doesn't say whether its longitude was 180 or -180.
data Corner { place: Place, written_longitude: F64, line: Int }

// A ring as it's being read, with the lines that its mistakes are reported on.
data Draft { is_hole: Bool, heading_line: Int, corners: List<Corner> = [] }

fn Draft.ring(self) -> Ring {
  Ring { is_hole: @is_hole, corners: @corners.map(it => it.place) }
}

// Returns the two numbers that a corner is written as, whether or not they're on the globe.
fn two_numbers(text: Str) -> (F64, F64)? {
  // A comma anywhere but between the two numbers may stand for a missing one, or a decimal point.
  words: List<Str> = match text.cut(',') {
    (before, some(after)) => [before.trim(), after.trim()]
    (_, none) => text.words().list()
  }

  [first, second] = words else return none
  (try first.to_float(), try second.to_float())
}

fn parse_corner(text: Str, line: Int) -> Corner {
  (latitude, longitude) = two_numbers(text) else fail Mistake { line, problem: :not_a_corner }
  if not (latitude.abs() <= 90.0) { fail Mistake { line, problem: :bad_latitude } }
  if not (longitude.abs() <= 360.0) { fail Mistake { line, problem: :bad_longitude } }

  place = Place {
    latitude: globe.from_degrees(latitude),
    longitude: globe.meridian(globe.from_degrees(longitude)),
  }

  Corner { place, written_longitude: longitude, line }
}

fn Draft.close_at_pole(edit self) {
  detour = poles.detour(@ring().corners) else return
  line = @corners[detour.after].line
  for place in reverse detour.corners {
    corner = Corner { place, written_longitude: globe.degrees(place.longitude), line }
    @corners.insert(detour.after + 1, corner)
  }
}

// An edge between two numbers for one meridian may have no length, or go the whole way round. With
// an end at a pole it has none, since that's how data sets close a polar coast.
fn is_whole_turn(from: Corner, to: Corner) -> Bool {
  if from.place.latitude.abs() == quarter_turn or to.place.latitude.abs() == quarter_turn {
    return false
  }

  // Rounding each corner can bring two longitudes onto one meridian, or take them just off it.
  apart = globe.from_degrees(to.written_longitude - from.written_longitude).abs()
  apart > half_turn and (from.place.longitude == to.place.longitude or apart % full_turn == 0)
}

// A ring has three corners or more, and no edge whose direction would be a guess.
pub spec fn is_well_formed(ring: Ring) -> Bool {
  ring.corners.size >= 3 and every at, corner in ring.corners {
    (ring.corners[(at + 1) % ring.corners.size].longitude - corner.longitude).abs() != half_turn
  }
}

spec fn has_no_whole_turn(corners: [Corner]) -> Bool {
  every at, corner in corners { not is_whole_turn(corner, corners[(at + 1) % corners.size]) }
}

fn Draft.checked_ring(self) -> Ring {
  claim succeeds == (is_well_formed(@ring()) and has_no_whole_turn(@corners))
  claim if succeeds { result == @ring() }

  corners = @corners
  if corners.size < 3 {
    fail Mistake { line: @heading_line, problem: :too_few_corners }
  }

  for at, corner in corners {
    next = corner_after(corners, at)
    if globe.offset(corner.place.longitude, next.place.longitude) == -half_turn {
      fail Mistake { line: corner.line, problem: :no_short_way }
    }

    if is_whole_turn(corner, next) { fail Mistake { line: corner.line, problem: :whole_turn } }
  }

  @ring()
}

pub fn decode(bytes: [u8]) -> Str {
  bytes.utf8() else {
    at = bytes.split('\n').list().find_where(line => line.utf8() is none)
      else panic("text that isn't UTF-8 has a line that isn't")
    fail Mistake { line: at + 1, problem: :not_utf8 }
  }
}

pub fn parse(text: Str) -> List<Ring> {
  claim if succeeds {
    every ring in result { is_well_formed(ring) }
  }

  var drafts = List<Draft>()
  for index, whole_line in text.trim_prefix("\u{feff}").lines() {
    line = index + 1
    (content, _) = whole_line.cut('#')
    word = content.words().first() else continue

    if word == "outline" or (word == "hole" and not drafts.is_empty()) {
      name = content.trim().trim_prefix(word)
      if two_numbers(name) is not none { fail Mistake { line, problem: :corner_as_name } }

      drafts.push(Draft { is_hole: word == "hole", heading_line: line })
    } else {
      edit draft = drafts.last() else fail Mistake { line, problem: :no_outline }
      draft.corners.push(parse_corner(content, line))
    }
  }

  if drafts.is_empty() { fail Mistake { line: 1, problem: :no_outline } }

  for edit draft in drafts { draft.close_at_pole() }
  drafts.map(draft => draft.checked_ring())
}
