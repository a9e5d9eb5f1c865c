// Stands in for a region with a few thousand places, each weighted by its true area on the globe.
//
// The region is sliced into thin strips along meridians, whose areas are added to the cells of a
// grid. Each cell that gets any becomes one sample, at its center of area.
import parallel
import ./globe { Latitude, Place, quarter_turn, radians }
import ./region { Region, Run }
import ./span { Span, eastward }

// The area is on a globe of radius 1.
pub data Sample { place: Place, area: F64 }

const grid_size = 512
const strips_per_coast = 16
const fewest_breaks = 4096           // that thinning leaves, roughly
const most_edge_visits = 32_000_000  // about a second's work, in each pass
const enough_samples = 2000
const blocks_from_pole = 8  // how far a block has to be from a pole, in its own heights

// Sums that are weighted by area. `east` is measured from the grid's west end.
data Cell { area: F64 = 0.0, north: F64 = 0.0, east: F64 = 0.0 }

fn Cell.add(edit self, other: Cell) {
  @area += other.area
  @north += other.north
  @east += other.east
}

// Returns the true area between two parallels, over this much longitude.
fn area_between(south: Latitude, north: Latitude, width: Int) -> F64 {
  // This is sin(north) - sin(south), in a form that keeps its digits for a thin band.
  height = 2.0 * (radians(north + south) / 2.0).cos() * (radians(north - south) / 2.0).sin()
  height * radians(width)
}

// A strip is measured along one meridian, so one with a corner in it can be wrong. But each strip
// costs as much as there are edges near it. This keeps every break where there are few edges, and
// thins them where there are many, so that each one that's given costs at most `edges_per_break`.
fn thinned(breaks: [Int], region: Region, span: Span, edges_per_break: Int) -> List<Int> {
  var kept = List<Int>(), skipped = 0
  for distance in breaks {
    cost = region.edges_near(span.meridian_at(distance))
    if skipped < min(cost / edges_per_break, breaks.size / fewest_breaks) {
      skipped += 1
    } else {
      kept.push(distance)
      skipped = 0
    }
  }

  kept
}

// A strip is measured along the meridian `probe`. All three are distances from a span's west end.
data Strip { west: Int, east: Int, probe: Int }

// Its multiples have fractions that are spread evenly, and fall into step with no pattern.
const golden_ratio = (1.0 + (5.0).sqrt()) / 2.0

// Strips follow the coasts, so that an islet or a thin cape can't fall between them.
fn strips_of(region: Region, span: Span, edge_budget: Int) -> List<Strip> {
  var wanted = List<Int>()
  for coast in region.coasts {
    distances = coast.corners.map(corner => eastward(span.west, corner.longitude)).sorted()
    (west, east) = (distances[0], distances[distances.size - 1])
    wanted.extend(distances)
    for step in 1..strips_per_coast { wanted.push(west + (east - west) * step / strips_per_coast) }
  }

  wanted.retain(distance => distance <= span.width)
  wanted.sort()
  wanted.dedup()

  evenly = List.filled_by(grid_size + 1, step => (span.width * step).ceil_div(grid_size))
  edges_per_break = edge_budget.ceil_div(max(wanted.size, 1))
  var breaks = (evenly + thinned(wanted, region, span, edges_per_break)).sorted()
  breaks.dedup()

  // Where breaks were thinned out, a strip's middle may be land or sea far more often than the rest
  // of it. So each such strip is measured at a different share of its width.
  List.filled_by(breaks.size - 1, at => {
    (west, east) = (breaks[at], breaks[at + 1])
    is_thinned = wanted.get(wanted.partition_point(it => it <= west)) is some(next) and next < east
    share = if is_thinned { F64(at) * golden_ratio % 1.0 } else { 0.5 }
    Strip {
      west,
      east,
      probe: west + (F64(east - west) * share).to_int_clamped(0, east - west - 1),
    }
  })
}

// The runs of this many strips are found side by side. Those of all the strips might not fit in
// memory.
const strips_per_batch = 256

// Visits each strip in order, with the runs along its probe.
fn each_strip(region: Region, span: Span, strips: [Strip], visit: fn(Strip, [Run])) {
  for batch in strips.chunks(strips_per_batch) {
    found = parallel.map(batch, strip => region.runs_along(span.meridian_at(strip.probe)))
    for at, runs in found { visit(batch[at], runs) }
  }
}

// The strips across a span, and the latitudes and longitudes within which they find the region.
data Slicing { span: Span, strips: List<Strip>, south: Int, north: Int, occupied: Span }

// Returns none if the strips find nothing.
fn slice(region: Region, span: Span, edge_budget: Int) -> Slicing? {
  strips = strips_of(region, span, edge_budget)
  var south: Int = quarter_turn, north: Int = -quarter_turn, west: Int = span.width, east = 0
  each_strip(region, span, strips, (strip, runs) => {
    for run in runs {
      south = min(south, run.south)
      north = max(north, run.north)
      west = min(west, strip.west)
      east = max(east, strip.east)
    }
  })

  if south >= north { return none }

  Slicing {
    span,
    strips,
    south,
    north,
    occupied: Span { west: span.meridian_at(west), width: east - west },
  }
}

// The span may reach far beyond what the strips find, where an outline has a spike with no width. A
// grid that covered it all would have few cells left for the region.
fn slice_closely(region: Region, edge_budget: Int) -> Slicing? {
  rough = try slice(region, region.span, edge_budget)
  if rough.occupied == rough.span { rough } else { slice(region, rough.occupied, edge_budget) }
}

// Some strips added together: their total width, and the sum of each one's width times its two
// sides.
data Swath { width: Int = 0, moment: Int = 0 }

fn Swath.add(edit self, other: Swath, times: Int = 1) {
  @width += other.width * times
  @moment += other.moment * times
}

// Returns the part of the swath that's between two parallels.
fn Swath.between(self, south: Latitude, north: Latitude) -> Cell {
  area = area_between(south, north, @width)
  Cell { area, north: area * F64(south + north) / 2.0, east: area * F64(@moment) / F64(2 * @width) }
}

// The finest grid. Its cells go row by row from the south-west.
data Grid { bottom: Int, row_height: Int, cells: List<Cell> }

fn fill_grid(region: Region, slicing: Slicing) -> Grid {
  (span, bottom) = (slicing.span, slicing.south)
  row_height = (slicing.north - bottom) / grid_size + 1

  // A run's two ends are added at once. For the rows between them, `changes` only says where the
  // strip begins and ends, so that a long run costs no more than a short one.
  var cells = List.filled(grid_size * grid_size, Cell {})
  var changes = List.filled(grid_size * grid_size, Swath {})
  each_strip(region, span, slicing.strips, (Strip { west, east, .. }, runs) => {
    column = west * grid_size / span.width
    swath = Swath { width: east - west, moment: (east - west) * (west + east) }
    for run in runs {
      (first, last) = ((run.south - bottom) / row_height, (run.north - 1 - bottom) / row_height)
      first_top = min(run.north, bottom + (first + 1) * row_height)
      cells[first * grid_size + column].add(swath.between(run.south, first_top))
      if last > first {
        cells[last * grid_size + column].add(swath.between(bottom + last * row_height, run.north))
        changes[(first + 1) * grid_size + column].add(swath)
        changes[last * grid_size + column].add(swath, times: -1)
      }
    }
  })

  var passing = List.filled(grid_size, Swath {})
  for at, change in changes {
    edit swath = passing[at % grid_size]
    swath.add(change)
    south = bottom + at / grid_size * row_height
    if swath.width > 0 { cells[at].add(swath.between(south, south + row_height)) }
  }

  Grid { bottom, row_height, cells }
}

// Most maps' stretching grows without limit toward a pole, so that one sample can't stand for a
// tall block there. Returns how many rows to join at this row: at most `block`, and fewer near a
// pole.
fn Grid.block_height(self, row: Int, block: Int) -> Int {
  var height = block
  while height > 1 {
    south = @bottom + row / height * height * @row_height
    to_pole = quarter_turn - max(south.abs(), (south + height * @row_height).abs())
    if to_pole >= blocks_from_pole * height * @row_height { break }

    height /= 2
  }

  height
}

// Joins the cells in blocks that are `block` wide, and leaves out the empty ones.
fn Grid.merged(self, block: Int) -> List<Cell> {
  columns = grid_size / block
  var blocks = List<Cell>()
  for row in 0..grid_size {
    if row % @block_height(row, block) == 0 { blocks.grow_by(columns, Cell {}) }

    start = blocks.size - columns
    for column in 0..grid_size {
      blocks[start + column / block].add(@cells[row * grid_size + column])
    }
  }

  blocks.filter(cell => cell.area > 0.0)
}

// Returns no samples if the region has no area.
pub fn of(region: Region, edge_budget: Int = most_edge_visits) -> List<Sample> {
  slicing = slice_closely(region, edge_budget) else return []
  fine = fill_grid(region, slicing)
  var block = 8, cells = fine.merged(block)
  while cells.size < enough_samples and block > 1 {
    block /= 2
    cells = fine.merged(block)
  }

  cells.map(cell => Sample {
    place: Place {
      latitude: nearest(cell.north / cell.area),
      longitude: slicing.span.meridian_at(nearest(cell.east / cell.area)),
    },
    area: cell.area,
  })
}

fn nearest(mean: F64) -> Int {
  mean.round().to_int() else panic("a mean angle isn't finite")
}
