// Reads the land in a GeoJSON file. README.md says which parts of the format count.
import json
import scan
import ./choices { Choice, Property }
import ./flat { Position }
import ./globe { full_turn, half_turn, quarter_turn }
import ./json_paths
import ./rings { Ring }

const long_edge_message: Text =
  "the edge from this position to the next spans 180 degrees of longitude or more, so add "
    + "positions along the way, or to cross the date line, go on past 180 (190 for -170)"

pub table Problem   | message: Str {
  not_utf8          | "this isn't UTF-8 text"
  not_json          | "this isn't valid JSON"
  cut_short         | "the JSON ends too soon"
  too_large         | "the JSON has to be smaller than 1 GiB"
  repeated_member   | "this member is given twice"
  no_features       | "a FeatureCollection needs a list of `features`"
  not_a_feature     | "expected an object whose `type` is Feature"
  no_geometry       | "a Feature needs a `geometry`, which may be null"
  not_a_geometry    | "expected an object whose `type` is one of GeoJSON's, such as Polygon"
  no_geometries     | "a GeometryCollection needs a list of `geometries`"
  no_coordinates    | "a Polygon or a MultiPolygon needs a list of `coordinates`"
  not_a_polygon     | "expected a polygon, which is a list of rings"
  not_a_ring        | "expected a ring, which is a list of positions"
  not_a_position    | "expected a position, which is a list of numbers: [longitude, latitude]"
  bad_longitude     | "a longitude is from -360 to 360"
  bad_latitude      | "a latitude is from -90 to 90, and comes after its longitude"
  too_few_positions | "a ring needs at least four positions"
  not_closed        | "a ring has to end on its first position"
  long_edge         | long_edge_message
}

pub data Mistake { line: Int, column: Int, problem: Problem }

// `before` is all of the text that comes before the mistake.
fn mistake_after(before: Str, problem: Problem) -> Mistake {
  position = scan.position(before, before.size)
  Mistake { line: position.line, column: position.column, problem }
}

// A mistake in a value, before its path has been turned into a line and a column.
data Fault { path: List<Size>, problem: Problem }

// A value in the file, with the index of each item or member on the way to it.
data Value { node: json.Node, path: List<Size> }

fn Value.fault(self, problem: Problem) -> Fault { Fault { path: @path, problem } }

fn Value.fault_in_item(self, index: Size, problem: Problem) -> Fault {
  Fault { path: @path + [index], problem }
}

fn Value.member(self, name: Str) -> Value? {
  var found: Value? = none
  for index, member in (try @node.as_object()).list() {
    if member.name != name { continue }
    if found is not none { fail @fault_in_item(index, :repeated_member) }

    found = Value { node: member.value, path: @path + [index] }
  }

  found
}

fn Value.items(take self, otherwise: Problem) -> List<Value> {
  nodes = (@node.as_list() else fail @fault(otherwise)).list()
  List.filled_by(nodes.size, index => Value { node: nodes[index], path: @path + [index] })
}

fn Value.items_of(self, name: Str, otherwise: Problem) -> List<Value> {
  (@member(name) else fail @fault(otherwise)).items(otherwise)
}

fn Value.kind(self) -> Text? { try (try @member("type")).node.as_text() }

// Returns the rounded angle, if that's within the limit.
fn angle_within(number: json.Node, limit: Int) -> Int? {
  degrees = try number.as_float()
  if not (degrees.abs() <= globe.degrees(limit) + 1.0) { return none }

  angle = globe.from_degrees(degrees)
  if angle.abs() <= limit { angle } else { none }
}

fn read_position(node: json.Node) -> Position {
  numbers = node.as_list() else fail Problem.not_a_position
  if numbers.count() < 2 or not numbers.all(number => number.value() is :number(_)) {
    fail Problem.not_a_position
  }

  Position {
    longitude: angle_within(node.item(0), full_turn) else fail Problem.bad_longitude,
    latitude: angle_within(node.item(1), quarter_turn) else fail Problem.bad_latitude,
  }
}

// Rounding can bring two longitudes half a turn apart, or take them just short of it.
fn is_long_edge(nodes: [json.Node], positions: [Position], at: Size) -> Bool {
  (from, to) = (positions[at], positions[at + 1])
  apart = (to.longitude - from.longitude).abs()
  if apart < half_turn - 1 or flat.is_along_pole(from, to) { return false }

  written = [at, at + 1].map(index => {
    nodes[index].item(0).as_float() else panic("a position that was read has no longitude")
  })

  apart >= half_turn or globe.from_degrees(written[1] - written[0]).abs() >= half_turn
}

spec fn has_one_way(from: Position, to: Position) -> Bool {
  (to.longitude - from.longitude).abs() < half_turn
    or (from.latitude == to.latitude and from.latitude.abs() == quarter_turn)
}

// Returns the ring's positions, without the last, which repeats the first.
fn read_ring(ring: Value) -> List<Position> {
  // No edge that could be read two ways gets through, even the one that closes the ring.
  claim if succeeds {
    result.size >= 3
      and every at, from in result { has_one_way(from, result[(at + 1) % result.size]) }
  }

  nodes = (ring.node.as_list() else fail ring.fault(:not_a_ring)).list()
  var positions = List<Position>()
  for index, node in nodes {
    positions.push(read_position(node) catch problem { fail ring.fault_in_item(index, problem) })
  }

  if positions.size < 4 { fail ring.fault(:too_few_positions) }
  if positions.first() != positions.last() { fail ring.fault(:not_closed) }

  for at in 0..positions.size - 1 {
    if is_long_edge(nodes, positions, at) { fail ring.fault_in_item(at, :long_edge) }
  }

  _ = positions.pop()
  positions
}

// A polygon is known by the number of its first ring.
fn add_polygon(polygon: [Value], edit rings: List<Ring>) {
  number = rings.size
  for index, ring in polygon {
    for corners in flat.rings_of(read_ring(ring)) {
      rings.push(Ring { is_hole: index > 0, corners, polygon: number })
    }
  }
}

fn add_geometry(geometry: Value, edit rings: List<Ring>) {
  if geometry.node.value() is :null { return }

  match geometry.kind() else fail geometry.fault(:not_a_geometry) {
    "Polygon" => add_polygon(geometry.items_of("coordinates", :no_coordinates), edit rings)
    "MultiPolygon" => for polygon in geometry.items_of("coordinates", :no_coordinates) {
      add_polygon(polygon.items(:not_a_polygon), edit rings)
    }
    "GeometryCollection" => for part in geometry.items_of("geometries", :no_geometries) {
      add_geometry(part, edit rings)
    }
    "Point" | "MultiPoint" | "LineString" | "MultiLineString" => {}
    else => fail geometry.fault(:not_a_geometry)
  }
}

fn add_feature(feature: Value, edit rings: List<Ring>) {
  if feature.kind() != "Feature" { fail feature.fault(:not_a_feature) }

  add_geometry(feature.member("geometry") else fail feature.fault(:no_geometry), edit rings)
}

// A number is kept as the file writes it.
fn text_of(value: json.Node) -> Text? {
  match value.value() {
    :text(text) | :number(text) => text
    :bool(is_true) => "{is_true}"
    :missing | :null | :list(_) | :object(_) | :raw => none
  }
}

// This never fails, since a feature that isn't chosen has no say.
fn properties_of(feature: Value) -> List<Property> {
  var properties = List<Property>()
  for member in feature.node.as_object() else json.no_members {
    if member.name != "properties" { continue }
    for property in member.value.as_object() else json.no_members {
      properties.push(Property { key: property.name, value: text_of(property.value) })
    }
  }

  properties
}

fn land_of_features(features: [Value], choice: Choice) -> List<Ring> {
  // Only a chosen feature is read, so no other can add land, erase it or be refused.
  claim before add_feature(feature, _) { choice.takes(properties_of(feature)) }

  properties = features.map(feature => properties_of(feature))
  choice.check(properties)

  var rings = List<Ring>()
  for at, feature in features {
    if choice.takes(properties[at]) { add_feature(feature, edit rings) }
  }

  rings
}

fn land_of(root: Value, choice: Choice) -> List<Ring> {
  kind = root.kind()
  if kind == "Feature" { return land_of_features([root], choice) }
  if kind == "FeatureCollection" {
    return land_of_features(root.items_of("features", :no_features), choice)
  }

  choice.check([])
  var rings = List<Ring>()
  add_geometry(root, edit rings)
  rings
}

const byte_order_mark = "\u{feff}"

// Returns what follows any white space and byte order marks.
fn body_of(bytes: [u8]) -> [u8] {
  var rest = bytes.trim_start()
  while rest.strip_prefix(byte_order_mark) is some(after) { rest = after.trim_start() }
  rest
}

pub fn is_geojson(bytes: [u8]) -> Bool { body_of(bytes).starts_with("\{") }

fn decode(bytes: [u8]) -> Str {
  bytes.utf8() else {
    var end = 0
    while bytes.decode_char(end) is some((_, size)) { end += size }
    fail mistake_after(bytes[..end].utf8_lossy(), :not_utf8)
  }
}

// A feature that isn't chosen may have any JSON in it.
const any_json = json.Options { allow_duplicates: true, keep_deeper_raw: true, max_depth: 10_000 }

pub fn parse(bytes: [u8], choice: Choice = Choice {}) -> List<Ring> {
  text = decode(bytes.strip_prefix(byte_order_mark) else bytes)
  body = body_of(text)
  start = text.size - body.size
  document = json.parse_with(body, any_json) catch e {
    if e.cause is :too_large { fail mistake_after("", :too_large) }

    at = start + (e.offset else panic("a syntax error has no offset"))
    fail mistake_after(text.first_bytes(at), if at == text.size { :cut_short } else { :not_json })
  }

  land_of(Value { node: document.root(), path: [] }, choice) catch Fault(fault) {
    fail mistake_after(text[..start + json_paths.offset_of(body, fault.path)], fault.problem)
  }
}
