import math { pi }
import ./charts { Projection }
import ./helpers { box, cap, place, survey_of }
import ./ranking

// Returns how many separate patches the inside pixels make.
fn patches(raster: Raster) -> Int {
  width = raster.frame.width
  var seen = Set<(Int, Int)>(), count = 0
  for at, pixel in raster.pixels {
    if pixel is not :inside(_) or not seen.add((at % width, at / width)) { continue }

    count += 1
    var waiting: List<(Int, Int)> = [(at % width, at / width)]
    while waiting.pop() is some((x, y)) {
      for next in [(x - 1, y), (x + 1, y), (x, y - 1), (x, y + 1)] {
        if raster.at(next.0, next.1) is some(:inside(_)) and seen.add(next) { waiting.push(next) }
      }
    }
  }

  count
}

test "a region across the date line is one patch, the same as it is across Greenwich" {
  set_time_limit(120s)
  (away, home) = (survey_of(box(20.0, 50.0, 160.0, 215.0)), survey_of(box(20.0, 50.0, -20.0, 35.0)))
  at_home = ranking.rank(home, :area).entries
  for at, entry in ranking.rank(away, :area).entries {
    raster = Raster.new(entry.chart, away.region, frames.close_up(entry.chart, away, 80))
    expect patches(raster) == 1

    twin = Raster.new(at_home[at].chart, home.region, frames.close_up(at_home[at].chart, home, 80))
    expect raster.pixels.map(pixel => pixel is :inside(_))
      == twin.pixels.map(pixel => pixel is :inside(_))

    // The region fills much of the frame, and touches no side of it.
    expect raster.counts().inside > 80 * 60 / 4
    for step in 0..80 {
      sides = [raster.at(step, 0), raster.at(step, 59), raster.at(0, step), raster.at(79, step)]
      expect not sides.any(pixel => pixel is some(:inside(_)))
    }
  }
}

test "on an equal-area map, the counts are true shares of the globe" {
  survey = survey_of(cap(30.0))
  chart = Chart.new(each(Projection.all.filter(it => it.keeps == :area)), place(40.0, 10.0))
  frame = frames.whole_globe(chart, 400)
  counts = Raster.new(chart, survey.region, frame).counts()
  pixel_area = frame.pixel_size * frame.pixel_size
  expect (F64(counts.inside) * pixel_area).is_near(pi, 0.05)
  expect (F64(counts.outside) * pixel_area).is_near(3.0 * pi, 0.1)
  expect counts.off_globe > 0
}

test "north is up, east is right, and the corners are off a round globe" {
  chart = Chart.new(:orthographic, place(0.0, 0.0))
  raster =
    Raster.new(chart, survey_of(box(0.0, 80.0, 0.0, 80.0)).region, frames.whole_globe(chart, 40))
  expect raster.at(25, 10) is some(:inside(_))
  expect raster.at(15, 10) is some(:outside(_)) and raster.at(25, 20) is some(:outside(_))
  expect raster.at(0, 0) == :off_globe
  expect raster.frame.pixel_at(raster.frame.point_at(25, 10)) == (25, 10)
}

test "any chart's globe can be drawn" (
  center: Place,
  spread: charts.Spread,
  projection: Projection,
) {
  set_time_limit(120s)
  chart = Chart.new(projection, center, spread)
  counts = Raster.new(chart, helpers.region_of(cap(0.0)), frames.whole_globe(chart, 16)).counts()
  expect counts.inside + counts.outside + counts.off_globe == 16 * 12
}
