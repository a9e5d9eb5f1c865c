import math { pi }
import random
import ./globe { degree }
import ./helpers { GridRing, box, cap, region_from, region_of, rings_of }

fn samples_of(text: Str) -> List<Sample> { of(region_of(text)) }

fn total(samples: [Sample]) -> F64 { samples.sum(sample => sample.area) }

fn box_area(south: F64, north: F64, width: F64) -> F64 {
  (north.to_radians().sin() - south.to_radians().sin()) * width.to_radians()
}

fn is_close(found: F64, expected: F64, share: F64 = 1e-6) -> Bool {
  found.is_near(expected, expected * share)
}

test "the weights add up to the true area" {
  expect is_close(total(samples_of(box(-90.0, 90.0, -180.0, 180.0))), 4.0 * pi)
  expect is_close(total(samples_of(cap(-30.0))), pi)
  expect is_close(total(samples_of(cap(30.0) + cap(60.0, "hole"))), box_area(30.0, 60.0, 360.0))
  expect is_close(total(samples_of(box(5.0, 9.0, 170.0, 200.0))), box_area(5.0, 9.0, 30.0))

  // The integral of sin x from 0 to a quarter turn is 1.
  expect is_close(total(samples_of("outline\n0 0\n0 90\n90 90")), 1.0)
}

test "a square degree at 60 north counts half as much as one on the equator" {
  samples = samples_of(box(-0.5, 0.5, 0.0, 1.0) + box(59.5, 60.5, 0.0, 1.0))
  northern = samples.filter(sample => sample.place.latitude > 30 * degree)
  expect is_close(total(northern) / total(samples), 1.0 / 3.0)
}

test "a place in two outlines counts once" {
  samples = samples_of(box(0.0, 10.0, 0.0, 20.0) + box(0.0, 10.0, 10.0, 30.0))
  expect is_close(total(samples), box_area(0.0, 10.0, 30.0))
}

test "an islet far from a finely drawn coast keeps its share" {
  coast = List.filled_by(20_000, step => {
    angle = F64(step) * pi / 10_000.0
    "{(0.01 * angle.sin()).to_fixed(6)} {(0.01 * angle.cos()).to_fixed(6)}\n"
  })

  samples = samples_of("outline\n{coast.join("")}outline\n0 100\n0.01 100.01\n0 100.02")
  square_degree = (pi / 180.0).powi(2)
  (islet, main) = (
    samples.filter(sample => sample.place.longitude > degree),
    samples.filter(sample => sample.place.longitude <= degree),
  )
  expect is_close(total(islet), 1e-4 * square_degree, 1e-3)
  expect is_close(total(main), pi * 1e-4 * square_degree, 1e-3)
}

test "thousands of islets count for their true area, beside one island as large as them all" {
  set_time_limit(120s)
  var rng = random.new(1), text = box(0.0, 0.1, 100.0, 100.1), islets = 0.0
  for step in 0..10_000 {
    (south, west) = (F64(rng.below(20_000)) / 1000.0, 150.0 + F64(step * 6 + rng.below(5)) / 1000.0)
    text.add(box(south, south + 0.001, west, west + 0.001))
    islets += box_area(south, south + 0.001, 0.001)
  }

  samples = samples_of(text)
  island = total(samples.filter(sample => 0 < sample.place.longitude < 101 * degree))
  expect is_close(island, box_area(0.0, 0.1, 0.1))
  expect is_close(total(samples) - island, islets)
}

test "a comb of thousands of thin capes counts for its true area" {
  set_time_limit(120s)
  teeth = List.filled_by(5000, step => {
    (west, east) = (F64(step) / 100.0, F64(step) / 100.0 + 0.002)
    "0.001 {west}\n10 {west}\n10 {east}\n0.001 {east}\n"
  })

  expect is_close(
    total(samples_of("outline\n{teeth.join("")}0 49.992\n0 0")),
    box_area(0.001, 10.0, 5000.0 * 0.002) + box_area(0.0, 0.001, 49.992),
  )
}

test "a coast that's too fine for the budget is still measured closely" {
  set_time_limit(120s)

  // Each of these saws is a bar 0.4 degrees high, with teeth that add half of 0.2 more.
  saws = List.filled_by(4, row => {
    teeth = List.filled_by(10_001, step => {
      "{F64(row) + 0.4 + F64(step % 2) * 0.2} {F64(step) / 1000.0 + F64(row) / 7000.0}\n"
    })

    "outline\n{teeth.join("")}{row} {10.0 + F64(row) / 7000.0}\n{row} {F64(row) / 7000.0}\n"
  })

  region = region_of(saws.join(""))
  expect 4000 < strips_of(region, region.span, edge_budget: 1).size < 10_000
  expect is_close(
    total(of(region, edge_budget: 1)),
    [0.0, 1.0, 2.0, 3.0].sum(south => box_area(south, south + 0.5, 10.0)),
    1e-3,
  )
}

// Returns the area that's found for 5,000 thin islands, as a share of their true area. The budget
// is too small to measure each, as it is when thousands of other edges cross the same meridians.
fn share_found(pitch: F64, width: F64) -> F64 {
  islands = List.filled_by(5000, step => {
    (west, east) = (F64(step) * pitch, F64(step) * pitch + width)
    "outline\n0 {west}\n1 {west}\n1 {east}\n0 {east}\n"
  })

  bars = List.filled_by(10, row => box(F64(row + 2), F64(row + 2) + 0.01, 0.0, 5000.0 * pitch))
  found = of(region_of((islands + bars).join("")), edge_budget: 1)
  total(found.filter(sample => sample.place.latitude < 1_500_000))
    / box_area(0.0, 1.0, 5000.0 * width)
}

test "a row of thin islands that's too fine for the budget isn't weighed as if it were solid" {
  set_time_limit(120s)
  expect is_close(share_found(0.011, 0.002), 1.0, 0.1)
}

type Tenths = Int where 1 <= it <= 9
type Pitch = Int where 100 <= it <= 3000  // in hundred-thousandths of a degree

test "the estimate for a crowded region is fair, however its corners are spaced" (
  pitch: Pitch,
  land: Tenths,
) {
  set_time_limit(120s)
  degrees = F64(pitch) / 100_000.0
  expect is_close(share_found(degrees, degrees * F64(land) / 10.0), 1.0, 0.1)
}

test "a region with no area has no samples" {
  expect samples_of(
    each("outline\n0 0\n1 0\n2 0", "outline\n0 0\n0 1\n0 2", cap(9.0) + cap(8.0, "hole"))
  ).is_empty()
}

test "the area matches a count of evenly spread places" (first: GridRing, rest: List<GridRing>) {
  set_time_limit(120s)
  region = region_from(rings_of(first, rest.first_items(2)))

  // A sunflower spiral gives each place the same share of the globe.
  count = 20_000
  var inside = 0
  for step in 0..count {
    latitude = (F64(2 * step + 1) / F64(count) - 1.0).asin().to_degrees()
    if region.contains(helpers.place(latitude, F64(step) * 137.507764)) { inside += 1 }
  }

  expect (total(of(region)) / (4.0 * pi)).is_near(F64(inside) / F64(count), 0.01)
}
