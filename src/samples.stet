// Stands in for a region with a few thousand places, each weighted by its true area on the globe.
//
// The region is sliced into thin strips along meridians, whose areas are added to the cells of a
// grid. Each cell that gets any becomes one sample, at its center of area.
import ./globe { Latitude, Place, quarter_turn, radians }
import ./outlines { Ring }
import ./region { Region }
import ./span { eastward }

// The area is on a globe of radius 1.
pub data Sample { place: Place, area: F64 }

const grid_size = 512
const strips_per_ring = 16
const most_breaks = 4096
const enough_samples = 2000

// Sums that are weighted by area. `east` is measured from the region's west end.
data Cell { area: F64 = 0.0, north: F64 = 0.0, east: F64 = 0.0 }

fn Cell.add(edit self, other: Cell) {
  @area += other.area
  @north += other.north
  @east += other.east
}

// Returns the true area between two parallels, over this much longitude.
fn area_between(south: Latitude, north: Latitude, width: Int) -> F64 {
  // This is sin(north) - sin(south), in a form that keeps its digits for a thin band.
  height = 2.0 * (radians(north + south) / 2.0).cos() * (radians(north - south) / 2.0).sin()
  height * radians(width)
}

// Keeps at most `most_breaks`, which are dense where the given ones are.
fn thinned(breaks: [Int]) -> List<Int> {
  sorted = breaks.sorted()
  count = min(sorted.size, most_breaks)
  List.filled_by(count, step => sorted[step * sorted.size / count])
}

// Returns where one strip ends and the next begins, measured from the region's west end. Strips
// follow the rings, so that an islet or a thin cape can't fall between them.
fn strip_breaks(region: Region, rings: [Ring]) -> List<Int> {
  var at_corners = List<Int>(), across_rings = List<Int>()
  for ring in rings {
    distances = ring.corners.map(corner => eastward(region.span.west, corner.longitude)).sorted()
    (west, east) = (distances[0], distances[distances.size - 1])
    at_corners.extend(distances)
    for step in 0..=strips_per_ring {
      across_rings.push(west + (east - west) * step / strips_per_ring)
    }
  }

  evenly = List.filled_by(grid_size + 1, step => (region.span.width * step).ceil_div(grid_size))
  var breaks = (evenly + thinned(at_corners) + thinned(across_rings)).sorted()
  breaks.retain(distance => distance <= region.span.width)
  breaks.dedup()
  breaks
}

// Returns latitudes that the region lies between.
fn latitude_range(region: Region, rings: [Ring]) -> (Int, Int) {
  poles = [-quarter_turn, quarter_turn].filter(latitude => {
    region.contains(Place { latitude, longitude: 0 })
  })

  latitudes = rings.flat_map(ring => ring.corners.map(corner => Int(corner.latitude))) + poles
  (some(south), some(north)) = (latitudes.min(), latitudes.max()) else panic("there are no corners")
  (south, north)
}

// Returns the cells of the finest grid, row by row from the south-west.
fn fill_grid(region: Region, rings: [Ring]) -> List<Cell> {
  (bottom, top) = latitude_range(region, rings)
  row_height = (top - bottom) / grid_size + 1
  breaks = strip_breaks(region, rings)

  var cells = List.filled(grid_size * grid_size, Cell {})
  for at in 1..breaks.size {
    (west, east) = (breaks[at - 1], breaks[at])
    column = west * grid_size / region.span.width
    for run in region.runs_along(region.span.meridian_at((west + east) / 2)) {
      for row in (run.south - bottom) / row_height..=(run.north - 1 - bottom) / row_height {
        south = max(run.south, bottom + row * row_height)
        north = min(run.north, bottom + (row + 1) * row_height)
        area = area_between(south, north, east - west)
        cells[row * grid_size + column].add(Cell {
          area,
          north: area * F64(south + north) / 2.0,
          east: area * F64(west + east) / 2.0,
        })
      }
    }
  }

  cells
}

// Joins the cells in square blocks, and leaves out the empty ones.
fn merged(cells: [Cell], block: Int) -> List<Cell> {
  size = grid_size / block
  var blocks = List.filled(size * size, Cell {})
  for at, cell in cells {
    blocks[at / grid_size / block * size + at % grid_size / block].add(cell)
  }

  blocks.filter(cell => cell.area > 0.0)
}

// Returns no samples if the region has no area.
pub fn of(region: Region, rings: [Ring]) -> List<Sample> {
  fine = fill_grid(region, rings)
  var block = 8, cells = merged(fine, block)
  while cells.size < enough_samples and block > 1 {
    block /= 2
    cells = merged(fine, block)
  }

  cells.map(cell => Sample {
    place: Place {
      latitude: nearest(cell.north / cell.area),
      longitude: region.span.meridian_at(nearest(cell.east / cell.area)),
    },
    area: cell.area,
  })
}

fn nearest(mean: F64) -> Int {
  mean.round().to_int() else panic("a mean angle isn't finite")
}
