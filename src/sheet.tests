import ./helpers { cap, survey_of }
import ./rasters { Counts }

type Level = Int where 0 <= it <= 2

test "the strokes cover each pixel once, in its own color" (levels: [Level; 12]) {
  picture = Picture {
    width: 4,
    height: 3,
    colors: levels.map(level => colors.rgb(u8(level), 0, 0)),
    counts: Counts { inside: 12, outside: 0, off_globe: 0 },
  }

  var painted = List.filled(12, List<Color>())
  for _, (color, path) in strokes(picture) {
    for stroke in path.replace("h", " ").split('M').list()[1..] {
      [x, y, length] = stroke.words().filter_map(word => word.to_int()) else panic("a bad stroke")
      for column in x..x + length { painted[y * 4 + column].push(color) }
    }
  }

  for at, color in picture.colors { expect painted[at] == [color] }
}

test "the sheet lists the maps by rank, with their faults, and escapes the region's name" {
  set_time_limit(120s)
  atlas = Atlas.new(survey_of(cap(-65.0)), :area)
  text = svg(atlas, "<Ross & Weddell>")
  expect text.contains("&lt;Ross &amp; Weddell&gt;")
  expect text.contains(">1. Lambert azimuthal equal-area<") and text.contains(">Mercator<")
  expect text.count("cuts the region") == 6

  places = atlas.entries.filter_map(entry => text.find_bytes("{entry.chart.projection.title}<"))
  expect places.size == 12 and places[..11].is_sorted()
}
