// Shorthands that several modules' tests share.
import ./bounds { Bounds }
import ./globe { Place }
import ./outlines
import ./region { Region }
import ./rings { Ring }
import ./survey { Survey }
import ./trimming { remains }

pub fn place(latitude: F64, longitude: F64) -> Place {
  Place {
    latitude: globe.from_degrees(latitude),
    longitude: globe.meridian(globe.from_degrees(longitude)),
  }
}

pub fn kind_of(is_hole: Bool) -> Str {
  if is_hole { "hole" } else { "outline" }
}

// Returns the text of a ring. Each corner is a latitude and a longitude in degrees.
pub fn typed(corners: [(F64, F64)], kind: Str = "outline") -> Text {
  lines = corners.map(((latitude, longitude)) => "{latitude} {longitude}\n")
  "{kind}\n{lines.join("")}"
}

// The same for an outline in millionths of a degree, whose longitudes may go on round the globe.
pub fn typed_angles(corners: [(Int, Int)]) -> Text {
  typed(corners.map(it => (globe.degrees(it.0), globe.degrees(globe.meridian(it.1)))))
}

// Returns the text of a ring, which runs east from `west` to `east` however far that is.
pub fn box(south: F64, north: F64, west: F64, east: F64, kind: Str = "outline") -> Text {
  longitudes = List.filled_by(4, step => west + (east - west) * F64(step) / 3.0)
  typed(longitudes.map(it => (south, it)) + longitudes.reversed().map(it => (north, it)), kind)
}

// Returns the text of a ring that follows a parallel all the way round.
pub fn cap(latitude: F64, kind: Str = "outline") -> Text {
  typed([(latitude, 0.0), (latitude, 120.0), (latitude, -120.0)], kind)
}

pub fn region_from(rings: [Ring]) -> Region { Region.new(remains(rings)) }

pub fn region_of(text: Str) -> Region { region_from(outlines.parse(text)) }

// Returns what the ring holds, even if it's a hole.
pub fn region_within(ring: Ring) -> Region { region_from([Ring { corners: ring.corners }]) }

// A corner on a coarse grid, so that generated rings often touch, overlap and reach a pole.
pub data GridCorner { row: Row, column: Column }
type Row = Int where -6 <= it <= 6
type Column = Int where 0 <= it < 15
pub data GridRing { is_hole: Bool, first_three: [GridCorner; 3], rest: List<GridCorner> }

// Returns the rings, turned east by `turn`. The first is always an outline.
pub fn rings_of(first: GridRing, rest: [GridRing], turn: Int = 0) -> List<Ring> {
  ([GridRing { ..first, is_hole: false }] + rest).map(ring => Ring {
    is_hole: ring.is_hole,
    corners: (ring.first_three + ring.rest).map(corner => Place {
      latitude: corner.row * 15 * globe.degree,
      longitude: globe.meridian(corner.column * 24 * globe.degree + turn),
    }),
  })
}

pub fn survey_from(rings: [Ring]) -> Survey? { survey.of(remains(rings)) }

pub fn survey_of(text: Str) -> Survey {
  survey_from(outlines.parse(text)) else panic("the region has no area")
}

pub data GridPolygon { outline: GridRing, holes: List<GridRing> }

// Returns the rings of up to four polygons, each with up to two holes.
pub fn polygon_rings(polygons: [GridPolygon], turn: Int = 0) -> List<Ring> {
  var rings = List<Ring>()
  for number, polygon in polygons.first_items(4) {
    for at, ring in rings_of(polygon.outline, polygon.holes.first_items(2), turn) {
      rings.push(Ring { ..ring, is_hole: at > 0, polygon: number })
    }
  }

  rings
}

// Returns places all over the globe, none of which is on a line of the grid.
pub fn scattered_places(count: Int, turn: Int = 0) -> List<Place> {
  List.filled_by(count, step => {
    place(
      (F64(step) + 0.37) * 180.0 / F64(count) - 90.0,
      F64(step) * 137.507764 + 0.1 + globe.degrees(turn),
    )
  })
}

// An outline or a hole that's a block of cells, on a grid that's nine cells round the globe.
pub data Block { is_hole: Bool, south: Cells, height: Cells, west: Cells, width: Cells }
type Cells = Int where 0 <= it <= 9

// A plain model of typed rings, in which the last block over a cell decides.
pub fn is_land_cell(blocks: [Block], row: Int, column: Int) -> Bool {
  last = blocks.last_where(it => {
    0 <= row - it.south < it.height and (column - it.west).floor_mod(9) < it.width
  })

  last is some(it) and not it.is_hole
}

// A box for --within, whose sides often run along the edges of rings on the grid.
pub data GridBounds { west: HalfColumn, east: HalfColumn, rows: (HalfRow, HalfRow) }
type HalfRow = Int where -12 <= it <= 12
type HalfColumn = Int where -15 <= it <= 15

// Returns its west, south, east and north.
pub fn GridBounds.degrees(self) -> (F64, F64, F64, F64) {
  (south, north) = (min(@rows.0, @rows.1), max(@rows.0, @rows.1))
  (F64(@west * 12), F64(south) * 7.5, F64(@east * 12), F64(north) * 7.5)
}

// Returns the box, turned east by `turn`, or none if it has no width or no height.
pub fn GridBounds.bounds(self, turn: Int = 0) -> Bounds? {
  (west, south, east, north) = @degrees()
  if south == north or west == east or (west, east) == (180.0, -180.0) { return none }

  var parsed = bounds.parse("{west},{south},{east},{north}")
  parsed.span.west = parsed.span.meridian_at(turn)
  parsed
}
