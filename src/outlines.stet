// Reads the editor's file of outlines. README.md describes the format.
import ./globe { Place, half_turn }

// A closed line: its last corner joins its first.
pub data Ring { is_hole: Bool = false, corners: List<Place> }

pub table Problem | message: Str {
  no_outline      | "expected a line that says `outline` first"
  not_a_corner    | "expected `outline`, `hole`, or a latitude and a longitude in degrees"
  bad_latitude    | "a latitude is from -90 to 90, and comes before its longitude"
  bad_longitude   | "a longitude is from -360 to 360"
  too_few_corners | "an outline or a hole needs at least three corners"
  no_short_way    | "this corner is 180 degrees of longitude from the next, so add one between them"
}

pub data Mistake { line: Int, problem: Problem }

// A ring as it's being read, with the lines that its mistakes are reported on.
data Draft { ring: Ring, heading_line: Int, corner_lines: List<Int> = [] }

fn parse_corner(text: Str, line: Int) -> Place {
  spaced = text.replace(",", " ")
  words = spaced.words().list()
  [first, second] = words else fail Mistake { line, problem: :not_a_corner }
  latitude = first.to_float() else fail Mistake { line, problem: :not_a_corner }
  longitude = second.to_float() else fail Mistake { line, problem: :not_a_corner }
  if not (latitude.abs() <= 90.0) { fail Mistake { line, problem: :bad_latitude } }
  if not (longitude.abs() <= 360.0) { fail Mistake { line, problem: :bad_longitude } }

  Place {
    latitude: globe.from_degrees(latitude),
    longitude: globe.meridian(globe.from_degrees(longitude)),
  }
}

fn Draft.checked_ring(self) -> Ring {
  corners = @ring.corners
  if corners.size < 3 {
    fail Mistake { line: @heading_line, problem: :too_few_corners }
  }

  for at, corner in corners {
    next = corners[(at + 1) % corners.size]
    if globe.offset(corner.longitude, next.longitude) == -half_turn {
      fail Mistake { line: @corner_lines[at], problem: :no_short_way }
    }
  }

  @ring
}

pub fn parse(text: Str) -> List<Ring> {
  var drafts = List<Draft>()
  for index, whole_line in text.trim_prefix("\u{feff}").lines() {
    line = index + 1
    (content, _) = whole_line.cut('#')
    word = content.words().first() else continue

    if word == "outline" or (word == "hole" and not drafts.is_empty()) {
      drafts.push(Draft { ring: Ring { is_hole: word == "hole", corners: [] }, heading_line: line })
    } else {
      edit draft = drafts.last() else fail Mistake { line, problem: :no_outline }
      draft.ring.corners.push(parse_corner(content, line))
      draft.corner_lines.push(line)
    }
  }

  if drafts.is_empty() { fail Mistake { line: 1, problem: :no_outline } }

  drafts.map(draft => draft.checked_ring())
}
