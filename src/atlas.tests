import ./helpers { box, survey_of }

test "the squares alternate across the date line as they do anywhere else" {
  set_time_limit(120s)
  away = Atlas.new(survey_of(box(20.0, 50.0, 160.0, 200.0)), :shape)
  home = Atlas.new(survey_of(box(20.0, 50.0, -20.0, 20.0)), :shape)
  for at, entry in away.entries {
    expect away.draw(entry, :close_up, 64).ppm() == home.draw(home.entries[at], :close_up, 64).ppm()
  }
}

test "a pixel is painted as off the globe just when it's counted so" {
  set_time_limit(120s)
  atlas = Atlas.new(survey_of(box(-60.0, 80.0, -170.0, 170.0)), :area)
  for entry in atlas.entries {
    picture = atlas.draw(entry, :whole_globe, 64)
    expect picture.colors.count(color => color == pictures.off_globe_color)
      == picture.counts.off_globe
  }
}

test "an islet that's smaller than a pixel is still shown" {
  atlas = Atlas.new(survey_of(box(10.0, 10.01, 10.0, 10.01)), :area)
  picture = atlas.draw(atlas.entries[0], :whole_globe, 64)
  expect picture.counts.inside == 0
  expect picture.colors.has(pictures.ink)
}

test "Mercator is tinted as too small near the equator, and too large far from it" {
  atlas = Atlas.new(survey_of(box(0.0, 70.0, 0.0, 120.0)), :area)
  mercator =
    atlas.entries.first_where(entry => entry.chart.projection == :mercator) else panic("lost")
  picture = atlas.draw(mercator, :close_up, 64)
  (north, south) = (picture.colors[6 * 64 + 32], picture.colors[42 * 64 + 32])
  expect north.red() > north.blue() and south.blue() > south.red()
}

fn check_drawable(take survey: Survey) {
  atlas = Atlas.new(survey, :area)
  for entry in atlas.entries {
    for zoom in Zoom.all {
      expect atlas.draw(entry, zoom, 16).ppm().size == 13 + 16 * 12 * 3
    }
  }
}

test "extreme regions can be ranked and drawn" {
  set_time_limit(120s)
  check_drawable(
    survey_of(
      each(
        box(-90.0, 90.0, -180.0, 180.0),
        box(0.0, 0.000001, 180.0, 180.000001),
        box(89.999999, 90.0, 0.0, 0.000001),
        box(-90.0, 90.0, 0.0, 0.000001),
        box(0.0, 0.000001, -180.0, 180.0),
        helpers.cap(-89.999999),
        helpers.cap(89.0) + helpers.cap(-89.0),
        box(1.0, 2.0, 1.0, 2.0) + box(-2.0, -1.0, 181.0, 182.0),
      )
    )
  )
}

test "a small region's globe isn't all one tint" {
  atlas = Atlas.new(survey_of(box(10.0, 11.0, 10.0, 11.0)), :area)
  expect Set.of(atlas.draw(atlas.entries[0], :whole_globe, 64).colors.map(it => it.rgba)).size > 10
}
