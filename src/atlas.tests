import colors { Color }
import ./charts { Chart }
import ./geometry { Point, Stretch }
import ./globe { Place }
import ./helpers { box, survey_of }
import ./rasters { Counts }
import ./tints { Fault, Tint }

// A plain model of a picture of one box, which crosses the date line. It shares the projections and
// the palette with the real code, and works out the rest for itself.
const modeled_box = box(10.0, 65.0, 150.0, 220.0)

fn is_in_modeled_box(place: Place) -> Bool {
  10 * degree <= place.latitude < 65 * degree
    and (place.longitude >= 150 * degree or place.longitude < -140 * degree)
}

data Model { chart: Chart, frame: Frame, style: Style, area_weight: F64, mean_log_area: F64 }

// Returns none beyond the frame, and off the globe.
fn Model.place_at(self, column: Int, row: Int) -> Place? {
  if not (0 <= column < 48 and 0 <= row < 36) { return none }

  @chart.unproject(Point {
    x: @frame.middle.x + (F64(column) - 23.5) * @frame.pixel_size,
    y: @frame.middle.y + (17.5 - F64(row)) * @frame.pixel_size,
  })
}

fn Model.tint(self, stretch: Stretch) -> Tint {
  area = (stretch.most * stretch.least).ln() - @mean_log_area
  shape = (stretch.most / stretch.least).ln()
  (area_part, shape_part) = (@area_weight * area * area, (1.0 - @area_weight) * shape * shape)
  fault: Fault = if shape_part > area_part {
    :squashed
  } else if area < 0.0 {
    :shrunk
  } else {
    :enlarged
  }

  Tint { fault, depth: @style.scale.steps.count(step => step * step <= area_part + shape_part) }
}

fn Model.color_at(self, column: Int, row: Int) -> Color {
  place = @place_at(column, row) else return pictures.off_globe_color
  is_inside = is_in_modeled_box(place)
  for (x, y) in [(column - 1, row), (column + 1, row), (column, row - 1), (column, row + 1)] {
    if @place_at(x, y) is some(next) and is_in_modeled_box(next) != is_inside {
      return pictures.ink
    }
  }

  squares = place.latitude.floor_div(@style.square) + place.longitude.floor_div(@style.square)
  @tint(@chart.stretch(place)).color(is_dark_square: squares % 2 == 0, is_inside: is_inside)
}

// Returns the pixels that an outline passes through. These may be inked as specks.
fn Model.outlined(self, survey: Survey) -> List<Int> {
  survey.border.filter_map(place => {
    point = try @chart.project(place)
    column = ((point.x - @frame.middle.x) / @frame.pixel_size + 24.0).floor()
    row = ((@frame.middle.y - point.y) / @frame.pixel_size + 18.0).floor()
    (try row.to_int(0, 35)) * 48 + (try column.to_int(0, 47))
  })
}

fn check_picture(picture: Picture, model: Model, survey: Survey) {
  outlined = model.outlined(survey)
  var counts = Counts { inside: 0, outside: 0, off_globe: 0 }
  for at in 0..48 * 36 {
    (column, row) = (at % 48, at / 48)
    place = model.place_at(column, row)
    is_outside = place is some(found) and not is_in_modeled_box(found)
    if not (is_outside and outlined.has(at) and picture.colors[at] == pictures.ink) {
      expect picture.colors[at] == model.color_at(column, row)
    }

    if place is none {
      counts.off_globe += 1
    } else if is_outside {
      counts.outside += 1
    } else {
      counts.inside += 1
    }
  }

  expect picture.counts == counts and counts.inside > 0
}

test "each pixel shows its own place, tinted by the stretching there" {
  set_time_limit(120s)
  (favor, area_weight) = each((Favor.area, 0.9), (Favor.shape, 0.1))
  atlas = Atlas.new(survey_of(modeled_box), favor)
  for entry in atlas.entries {
    chart = entry.chart
    mean_log_area = atlas.survey.mean(place => chart.stretch(place).log_area())
    for (zoom, frame, style) in [
      (Zoom.close_up, frames.close_up(chart, atlas.survey, 48), atlas.close_up_style),
      (Zoom.whole_globe, frames.whole_globe(chart, 48), atlas.globe_style),
    ] {
      model = Model { chart, frame, style, area_weight, mean_log_area }
      check_picture(atlas.draw(entry, zoom, 48), model, atlas.survey)
    }
  }
}

test "a map that can't show the region has the globe in place of a close-up" {
  atlas = Atlas.new(survey_of(helpers.cap(60.0)), :area)
  mercator = atlas.entries[11]
  expect mercator.verdict is :too_large
  expect atlas.draw(mercator, :close_up, 32) == atlas.draw(mercator, :whole_globe, 32)
}

test "the close-ups' scale is fitted to the winner, and the globes' is fixed" {
  (small, large) =
    (Atlas.new(survey_of(box(0.0, 2.0, 0.0, 2.0)), :area), Atlas.new(survey_of(modeled_box), :area))
  expect small.globe_style == large.globe_style
  for atlas in [small, large] {
    best = atlas.entries[0].verdict.score() else panic("the winner has no score")
    steps = atlas.close_up_style.scale.steps
    expect steps[0] <= best.overall_error() / 2.0 < steps[1]
  }
}

test "centering the winner on the middle meridian doesn't change the other maps' squares" {
  set_time_limit(120s)

  // Turning this map makes its frame just too wide for squares of 2°.
  atlas = Atlas.new(survey_of("outline\n45 0\n65 0\n55 70"), :area)
  winner = atlas.entries[0].chart
  expect winner.center.longitude == 35 * degree
  expect square_for(frames.close_up(winner, atlas.survey, 800)) == 5 * degree
  expect atlas.close_up_style.square == 2 * degree
}

test "the squares and the scale are fitted to the rounded winner, before it's centered" {
  set_time_limit(120s)

  // Unrounded, Albers wins with 0.191%, and has squares of 2°.
  survey = survey_of("outline\n45 0\n65 0\n55 70")
  coarse = Atlas.new(survey, :area, :ten)
  expect coarse.entries[0].chart.projection == :azimuthal_equal_area
  expect coarse.close_up_style == Style { square: 5 * degree, scale: Scale.new(:area, 0.00417) }

  fine = Atlas.new(survey, :area, :half)
  expect ranking.rank(survey, :area, :half).uncentered_winner
    == Chart.new(:albers, helpers.place(55.5, 23.0), 4 * degree)
  expect square_for(frames.close_up(fine.entries[0].chart, survey, 800)) == 5 * degree
  expect fine.close_up_style.square == 2 * degree
}

test "the squares alternate across the date line as they do anywhere else" {
  set_time_limit(120s)
  away = Atlas.new(survey_of(box(20.0, 50.0, 160.0, 200.0)), :shape)
  home = Atlas.new(survey_of(box(20.0, 50.0, -20.0, 20.0)), :shape)
  for at, entry in away.entries {
    expect away.draw(entry, :close_up, 64).ppm() == home.draw(home.entries[at], :close_up, 64).ppm()
  }
}

test "a pixel is painted as off the globe just when it's counted so" {
  set_time_limit(120s)
  atlas = Atlas.new(survey_of(box(-60.0, 80.0, -170.0, 170.0)), :area)
  for entry in atlas.entries {
    picture = atlas.draw(entry, :whole_globe, 64)
    expect picture.colors.count(color => color == pictures.off_globe_color)
      == picture.counts.off_globe
  }
}

test "an islet that's smaller than a pixel is still shown" {
  atlas = Atlas.new(survey_of(box(10.0, 10.01, 10.0, 10.01)), :area)
  picture = atlas.draw(atlas.entries[0], :whole_globe, 64)
  expect picture.counts.inside == 0
  expect picture.colors.has(pictures.ink)
}

test "an islet that a hole has erased isn't shown" {
  land = box(0.0, 30.0, 0.0, 30.0)
  erased = box(10.0, 10.5, 60.0, 60.5) + box(0.0, 20.0, 50.0, 70.0, "hole")
  atlas = Atlas.new(survey_of(land + erased), :area)
  entry = atlas.entries[0]
  point = entry.chart.project(helpers.place(10.0, 60.0)) else panic("it isn't drawn")
  (column, row) =
    frames.whole_globe(entry.chart, 200).pixel_at(point) else panic("it's out of frame")
  expect atlas.draw(entry, :whole_globe, 200).colors[row * 200 + column] != pictures.ink
}

// Returns the counts of one map's two pictures, and which of their pixels are inked.
fn drawn(text: Str, chart: Chart) -> List<(Counts, List<Bool>)> {
  style = Style { square: globe_square, scale: Scale.new(:area, globe_error) }
  survey = survey_of(text)
  entry = Entry { chart, verdict: :whole(scores.score(survey, chart, :area)) }
  atlas = Atlas {
    survey,
    favor: :area,
    entries: [entry],
    close_up_style: style,
    globe_style: style,
  }

  Zoom.all.map(zoom => {
    picture = atlas.draw(entry, zoom, 64)
    (picture.counts, picture.colors.map(color => color == pictures.ink))
  })
}

type Degrees = Int where 0 <= it <= 40
data Patch { south: Degrees, west: Degrees, height: Degrees, width: Degrees, margin: Degrees }

test "land that a hole erases leaves no trace in the pictures" (patch: Patch) {
  set_time_limit(120s)
  (south, west, margin) = (F64(patch.south - 40), F64(patch.west + 80), F64(patch.margin))
  (north, east) = (south + F64(patch.height) + 0.01, west + F64(patch.width) + 0.01)
  erased = box(south, north, west, east)
    + box(south - margin, north + margin, west - margin, east + margin, "hole")

  // The islet is too small for any pixel, and is no less there because a hole comes after it.
  land = box(0.0, 30.0, 0.0, 30.0) + "outline\n-9 9\n-9.00001 9\n-9 9.00001\n"
  chart = Chart.new(:equirectangular, helpers.place(0.0, 20.0))
  expect drawn(each(land + erased, erased + land), chart) == drawn(land, chart)
}

test "Mercator is tinted as too small near the equator, and too large far from it" {
  atlas = Atlas.new(survey_of(box(0.0, 70.0, 0.0, 120.0)), :area)
  mercator =
    atlas.entries.first_where(entry => entry.chart.projection == :mercator) else panic("lost")
  picture = atlas.draw(mercator, :close_up, 64)
  (north, south) = (picture.colors[6 * 64 + 32], picture.colors[42 * 64 + 32])
  expect north.red() > north.blue() and south.blue() > south.red()
}

fn check_drawable(survey: Survey) {
  for rounding in [none, some(Rounding.half), some(Rounding.ten)] {
    atlas = Atlas.new(survey, :area, rounding)
    for entry in atlas.entries {
      for zoom in Zoom.all {
        expect atlas.draw(entry, zoom, 16).ppm().size == 13 + 16 * 12 * 3
      }
    }
  }
}

test "extreme regions can be ranked and drawn" {
  set_time_limit(120s)
  check_drawable(
    survey_of(
      each(
        box(-90.0, 90.0, -180.0, 180.0),
        box(0.0, 0.000001, 180.0, 180.000001),
        box(89.999999, 90.0, 0.0, 0.000001),
        box(-90.0, 90.0, 0.0, 0.000001),
        box(0.0, 0.000001, -180.0, 180.0),
        helpers.cap(-89.999999),
        helpers.cap(89.0) + helpers.cap(-89.0),
        box(1.0, 2.0, 1.0, 2.0) + box(-2.0, -1.0, 181.0, 182.0),
      )
    )
  )
}

test "a small region's globe isn't all one tint" {
  atlas = Atlas.new(survey_of(box(10.0, 11.0, 10.0, 11.0)), :area)
  expect Set.of(atlas.draw(atlas.entries[0], :whole_globe, 64).colors.map(it => it.rgba)).size > 10
}
