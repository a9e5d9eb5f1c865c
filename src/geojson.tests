import ./helpers { place }

const triangle = "[[1,2],[3,2],[3,4],[1,2]]"

fn polygon(rings: Str) -> Text { `{"type":"Polygon","coordinates":[` + rings + "]}" }

fn feature(geometry: Str, properties: Str = "null") -> Text {
  `{"type":"Feature","properties":` + properties + `,"geometry":` + geometry + "}"
}

fn collection(features: [Text]) -> Text {
  `{"type":"FeatureCollection","features":[` + features.join(",\n") + "]}"
}

fn triangle_ring(polygon: Size, is_hole: Bool = false) -> Ring {
  Ring { is_hole, corners: [place(2.0, 1.0), place(2.0, 3.0), place(4.0, 3.0)], polygon }
}

test "a file is GeoJSON if it begins with a brace" {
  expect is_geojson(each("", " \r\n\t", "\u{feff}", "\u{feff}\n ", " \u{feff}") + "\{")
  expect not is_geojson(each("", "outline", "# \{", "[\{}]"))
}

test "a collection, a feature and a bare geometry are read alike" {
  bare = polygon(triangle)
  text = each(bare, feature(bare), collection([feature(bare)]))
  expect parse(each("", "\u{feff}\r\n ") + text) == [triangle_ring(0)]
}

test "each polygon has its own holes, and all that isn't a polygon is passed over" {
  geometry = """
    \{"bbox": [0, 0, 9, 9], "geometries": [
      \{"type": "Point", "coordinates": [999]}, \{"type": "MultiPoint"}, null,
      \{"type": "LineString"}, \{"type": "MultiLineString"}, {polygon("")},
      \{"coordinates": [[{triangle}, {triangle}], [], [{triangle}]], "type": "MultiPolygon"},
      \{"type": "GeometryCollection", "geometries": [{polygon(triangle)}]}
    ], "type": "GeometryCollection", "x": 1, "x": {polygon(triangle)}}
    """
  expect parse(collection([feature("null"), feature(geometry)]))
    == [triangle_ring(0), triangle_ring(0, is_hole: true), triangle_ring(2), triangle_ring(3)]
}

test "a position is rounded before it's judged, and its further numbers are ignored" {
  expect parse(polygon("[[1,2,7],[3e0,2.0,1e999,0],[3,4],[1.0000001,2,8]]")) == [triangle_ring(0)]
  expect parse(polygon("[[360.0000004,0],[350,90.0000004],[350,-90.0000004],[360,0]]"))[0].corners
    == [place(0.0, 0.0), place(90.0, -10.0), place(-90.0, -10.0)]
}

// The text has a ^ just before the mistake.
fn expect_mistake(marked: Str, problem: Problem) {
  before = marked.cut('^').0.trim_prefix("\u{feff}")
  (line, column) = (before.count("\n") + 1, (before.cut_last('\n').1 else before).char_count() + 1)
  found: Mistake? = {
    _ = parse(marked.replace("^", ""))
    none
  } catch Mistake(mistake) {
    some(mistake)
  }

  expect found == Mistake { line, column, problem }
}

test "a mistake in a ring is reported at its bracket, whatever comes before it" (name: Text) {
  properties = `{"é😀":` + json.quote(name.replace("^", "")) + "}"
  for (ring, problem) in [
    ("^7", Problem.not_a_ring),
    ("^[]", Problem.too_few_positions),
    ("^[[0,0],[1,1],[0,0]]", Problem.too_few_positions),
    ("^[[0,0],[1,1],[1,0],[0,0.000001]]", Problem.not_closed),
    ("^[[180,0],[170,1],[170,0],[-180,0]]", Problem.not_closed),
    ("[^0,0]", Problem.not_a_position),
    ("[[0,0], ^[1]]", Problem.not_a_position),
    (`[[0,0],^[1,"1"]]`, Problem.not_a_position),
    ("[[0,0],^[1,1,null]]", Problem.not_a_position),
    ("[[0,0],\r\n  ^[-360.000001,0]]", Problem.bad_longitude),
    ("[[0,0],^[1e999,0]]", Problem.bad_longitude),
    ("[[0,0],^[0,90.000001]]", Problem.bad_latitude),
    ("[[0,0],^[0,-1e300]]", Problem.bad_latitude),
    ("[[160,0],^[170,0],[-170,9],[160,0]]", Problem.long_edge),
    ("[[0,0],[90,0],^[180,9],[0,0]]", Problem.long_edge),
    ("[[0,0],^[0,90],[180,-90],[90,0],[0,0]]", Problem.long_edge),
    ("[^[-180,-90],[180,-70],[90,0],[-45,0],[-180,-90]]", Problem.long_edge),
    ("[^[0,0],[179.9999996,0],[90,9],[0,0]]", Problem.long_edge),
  ] {
    faulty = feature(polygon("{triangle},{ring}"), properties)
    expect_mistake("\u{feff} " + faulty, problem)
    expect_mistake(collection([feature(polygon(triangle), properties), faulty]), problem)
  }
}

// Half a turn further east is still a longitude.
type TenMillionths = Int where 0 <= it < 1_800_000_000

test "an edge of half a turn is refused however it's rounded, and a shorter one isn't" (
  fine: TenMillionths,
) {
  west = fine / 10 * 10 + each(0, 5)
  ring = [0, 1_800_000_000, 1_799_999_980, 900_000_000].map(east => {
    "[{(F64(west + east) / 1e7).to_fixed(7)},{east % 7}]"
  })

  expect_mistake(polygon("[^{ring[0]},{ring[1]},{ring[3]},{ring[0]}]"), :long_edge)
  expect parse(polygon("[{ring[0]},{ring[2]},{ring[3]},{ring[0]}]")) succeeds
}

test "half a turn is refused, though its ends round to less and differ by less as floats" {
  expect_mistake(polygon("[^[83.2616715,0],[263.2616715,0],[170,9],[83.2616715,0]]"), :long_edge)
}

test "what isn't GeoJSON is reported where it is" {
  expect_mistake("\n ^\{}", :not_a_geometry)
  expect_mistake(feature(`^{"type":"polygon"}`), :not_a_geometry)
  expect_mistake(feature("^[]"), :not_a_geometry)
  expect_mistake(`^{"type":"Feature"}`, :no_geometry)
  expect_mistake(`^{"type":"FeatureCollection"}`, :no_features)
  expect_mistake(collection(["^" + polygon(triangle)]), :not_a_feature)
  expect_mistake(`{"type":"GeometryCollection","geometries": ^{}}`, :no_geometries)
  expect_mistake(`{"type":"Polygon","coordinates":^null}`, :no_coordinates)
  expect_mistake(`{"type":"MultiPolygon","coordinates":[[],^1]}`, :not_a_polygon)
  expect_mistake(`{"type":"Polygon","coordinates":[],"coordinates":^[]}`, :repeated_member)
}

test "the whole file has to be JSON, in UTF-8" {
  expect_mistake("\u{feff}\n " + feature("null", `{"é":1,^}`), :not_json)
  expect_mistake(polygon(triangle) + "\n^\{}", :not_json)
  expect_mistake(`{"type":"Polygon","coordinates":[[^`, :cut_short)
  expect parse(concat(["\{\n\"é C", [0xf4], "te\":1}"])) fails Mistake {
    line: 2,
    column: 5,
    problem: :not_utf8,
  }
}

fn only(key: Str, value: Str) -> Choice { Choice { only: [(key, value)] } }

test "text matches exactly, and a number or a boolean as it's written" {
  text = feature(
    polygon(triangle),
    `{"NAME":"R\u00e9union","A":250,"B":2.50e2,"C":true,"D":null,"E":[1],"F":"","A":"7"}`,
  )
  for (key, value) in [
    ("NAME", "Réunion"),
    ("A", "250"),
    ("A", "7"),
    ("B", "2.50e2"),
    ("C", "true"),
    ("F", ""),
  ] {
    expect parse(text, only(key, value)) == [triangle_ring(0)]
  }

  for (key, value) in [
    ("NAME", "réunion"),
    ("A", "250.0"),
    ("B", "250"),
    ("C", "1"),
    ("D", "null"),
    ("E", "[1]"),
    ("type", "Feature"),
  ] {
    expect parse(text, only(key, value)) fails choices.Unmatched { .. }
  }
}

test "a bare geometry has no properties to choose it by" {
  text = `{"type":"Polygon","properties":{"A":1},"coordinates":[]}`
  expect parse(text, only("A", "1")) fails choices.Unmatched {
    message: "--only A=1 matches no feature: the file has no properties",
  }
}

test "a feature that isn't chosen has no say, whatever JSON it holds" (
  before: List<json.Sample>,
  after: json.Sample,
) {
  // This is longer than any text within `after`, so no other feature can match it.
  name = "not {after.tree().json()}"
  wanted = feature(polygon(triangle), `{"NAME":` + json.quote(name) + "}")
  others = before.map(it => feature(it.tree().json(), after.tree().json())) + [
    feature(polygon("[[170,0],[-170,0],[0,99]],{triangle}"), `{"a":1,"a":2}`),
    `{"geometry":1,"geometry":2,"properties":[]}`,
  ]
  expect parse(collection(others + [wanted, after.tree().json()]), only("NAME", name))
    == [triangle_ring(0)]
}
