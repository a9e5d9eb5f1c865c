import ./helpers { place }

test "outlines and holes are read, around comments, commas and blank lines" {
  text = "\u{feff}# Fiji\r\noutline Big one\r\n1 2\n\n3,4 # a cape\n -5.5,\t6\nhole\n1 1\n2 2\n3 1"
  expect parse(text) == [
    Ring { corners: [place(1.0, 2.0), place(3.0, 4.0), place(-5.5, 6.0)] },
    Ring { is_hole: true, corners: [place(1.0, 1.0), place(2.0, 2.0), place(3.0, 1.0)] },
  ]
}

test "a longitude may be written from either side of the date line" {
  expect parse("outline\n0 180\n0 190\n9 -185") == parse("outline\n0 -180\n0 -170\n9 175")
}

test "each mistake is reported with its line" {
  expect parse("") fails Mistake { line: 1, problem: :no_outline }
  expect parse("# Chile\n1 2") fails Mistake { line: 2, problem: :no_outline }
  expect parse("hole\n1 2") fails Mistake { line: 1, problem: :no_outline }
  expect parse("outline\n90.001 0") fails Mistake { line: 2, problem: :bad_latitude }
  expect parse("outline\n0 -360.5") fails Mistake { line: 2, problem: :bad_longitude }
  expect parse("\noutline\n0 0\n1 1") fails Mistake { line: 2, problem: :too_few_corners }
  expect parse("outline\n0 0\n1 180\n2 90") fails Mistake { line: 2, problem: :no_short_way }
  expect parse("outline\n0 0\n1 90\n2 180") fails Mistake { line: 4, problem: :no_short_way }
}

test "a corner is exactly two numbers" {
  corner = each("1", "1 2 3", "1N 2E", "nan 0", "0 inf", "1,5 2,5", "outlines")
  expect parse("outline\n{corner}") fails Mistake { line: 2, problem: :not_a_corner }
}

test "a comma only goes between a corner's numbers" {
  expect parse_corner(each("1,2", " 1 , 2 ", "1,\t2"), 1).place == place(1.0, 2.0)
  corner = each("10,,20", ",5 10", "10 ,5,", "10 20,", "1,2,3", "1 2,3", ",")
  expect parse("outline\n{corner}") fails Mistake { line: 2, problem: :not_a_corner }
}

// Returns the mistake in these outlines, if there is one.
fn mistake_in(text: Str) -> Mistake? {
  _ = parse(text) catch mistake { return mistake }
  none
}

table Piece | written: Str {
  whole     | "7"
  negative  | "-12.5"
  too_large | "400"
  exponent  | "1e1"
  word      | "Region"
}

table Gap | written: Str {
  space   | " "
  tab     | "\t"
  comma   | ","
  listed  | ", "
  comment | " # "
}

test "a name is refused just when it would be read as a corner's two numbers on its own line" (
  first: Piece,
  rest: List<(Gap, Piece)>,
) {
  name =
    first.written + rest.first_items(2).map(((gap, it)) => "{gap.written}{it.written}").join("")
  corners = "0 0\n0 1\n1 1\n"
  is_corner = mistake_in("outline\n{corners}{name}")?.problem != Problem.not_a_corner
  for (before, kind) in [("", "outline"), ("outline\n{corners}", "hole")] {
    expect mistake_in("{before}  {kind} {name}\n{corners}")?.line
      == if is_corner { some(before.count("\n") + 1) } else { none }
  }
}

type Filler = blank | comment | corner | ring

// Returns sound lines that may go anywhere in a ring.
table lines_of(filler: Filler) -> Str {
  :blank   => " \r\n"
  :comment => "# 1 2\n"
  :corner  => "3, 4 # a cape\n"
  :ring    => "1 1\n1 2\n2 2\nhole lake\n1 1\n1 2\n2 2\n"
}

test "a mistake is reported with its own line, whatever sound lines are around it" (
  before: List<Filler>,
  after: List<Filler>,
) {
  head = "outline\n" + (before + [Filler.ring]).map(lines_of).join("")
  tail = ([Filler.ring] + after).map(lines_of).join("")
  expect parse(head + tail) succeeds

  for (bad, problem) in [
    ("1 2 3\n", Problem.not_a_corner),
    ("91 0\n", Problem.bad_latitude),
    ("0 361\n", Problem.bad_longitude),
    ("hole\n0 0\n0 1\noutline\n", Problem.too_few_corners),
    ("0 10\n# 0 100\n0 -170\n", Problem.no_short_way),
    ("0 10\n# 0 100\n0 -350\n", Problem.whole_turn),
  ] {
    expect mistake_in(head + bad + tail) == Mistake { line: head.count("\n") + 1, problem }
  }
}

test "any two numbers are a corner or a mistake" (latitude: F64, longitude: F64) {
  is_read = {
    _ = parse_corner("{latitude} {longitude}", 1)
    true
  } catch _ {
    false
  }

  expect is_read == (latitude.abs() <= 90.0 and longitude.abs() <= 360.0)
}

test "half a turn is still a mistake in a wide polar wedge, and is reported with its line" {
  expect parse("outline\n-90 0\n-90 200\n-66 200\n-66 190\n-66 10\n-66 0") fails Mistake {
    line: 5,
    problem: :no_short_way,
  }

  expect parse("outline\n-66 180\n-66 90\n-66 0\n-90 0\n-90 180") fails Mistake {
    line: 5,
    problem: :no_short_way,
  }
}

test "a band whose side is one edge of a whole turn isn't read as a polar cap" {
  expect parse("outline\n30 -180\n30 -60\n30 60\n30 180\n50 180\n50 -180\n") fails Mistake {
    line: 6,
    problem: :whole_turn,
  }
}

test "a whole turn is refused from the last corner to the first, and in a hole" {
  expect parse("outline\n70 0\n70 120\n70 240\n70 360\n") fails Mistake {
    line: 5,
    problem: :whole_turn,
  }

  expect parse(
    helpers.cap(60.0) + "hole\n70 -180\n70 180\n80 180\n80 60\n80 -60\n80 -180\n"
  ) fails Mistake { line: 6, problem: :whole_turn }
}

test "rounding neither hides a whole turn nor makes one" {
  (from, to) = each(("0.0000005", "-359.9999995"), ("179.9999996", "-179.9999996"))
  expect parse("outline\n0 {from}\n1 {to}\n2 10") fails Mistake { line: 2, problem: :whole_turn }
  expect parse("outline\n0 10.0000001\n1 10.0000002\n2 20") succeeds
  expect parse("outline\n0 180\n1 -179.999999\n2 20") succeeds
}

// In ten-millionths of a degree, which is finer than a corner is kept.
type FineLongitude = Int where 0 <= it <= 3_600_000_000
type Position = Int where 0 <= it <= 3

test "two spellings of one meridian are refused as an edge, unless it has an end at a pole" (
  fine: FineLongitude,
  position: Position,
  is_hole: Bool,
) {
  (east, west) = each((fine, fine - 3_600_000_000), (3_600_000_000, -3_600_000_000))
  (from, to) = each((east, west), (west, east), (east, east), (west, west))
  (leaves, arrives) = each((50, 50), (-89, 89), (90, 50), (50, -90), (-90, -90))
  aside = F64(east) / 1e7 - 100.0
  corners = [
    "{leaves} {(F64(from) / 1e7).to_fixed(7)}",
    "{arrives} {(F64(to) / 1e7).to_fixed(7)}",
    "10 {aside}",
    "20 {aside}",
  ]

  // The edge leaves the corner at `position`, which may be the last.
  head = helpers.cap(60.0) + if is_hole { "hole\n" } else { "outline\n" }
  text = head + (corners[4 - position..] + corners[..4 - position]).join("\n")
  refused_line: Int? = {
    _ = parse(text)
    none
  } catch mistake {
    some(mistake.line)
  }

  if from != to and leaves.abs() != 90 and arrives.abs() != 90 {
    expect refused_line == head.count("\n") + 1 + position
  } else {
    expect refused_line is none
  }
}
