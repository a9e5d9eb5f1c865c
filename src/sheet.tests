import ./helpers { box, cap, survey_of }
import ./rasters { Counts }

type Level = Int where 0 <= it <= 2

test "the strokes cover each pixel once, in its own color" (levels: [Level; 12]) {
  picture = Picture {
    width: 4,
    height: 3,
    colors: levels.map(level => colors.rgb(u8(level), 0, 0)),
    counts: Counts { inside: 12, outside: 0, off_globe: 0 },
  }

  var painted = List.filled(12, List<Color>())
  for _, (color, path) in strokes(picture) {
    for stroke in path.replace("h", " ").split('M').list()[1..] {
      [x, y, length] = stroke.words().filter_map(word => word.to_int()) else panic("a bad stroke")
      for column in x..x + length { painted[y * 4 + column].push(color) }
    }
  }

  for at, color in picture.colors { expect painted[at] == [color] }
}

test "the sheet lists the maps by rank, with their faults, and escapes the region's name" {
  set_time_limit(120s)
  atlas = Atlas.new(survey_of(cap(-65.0)), :area)
  text = svg(atlas, "<Ross & Weddell>")
  expect text.contains("&lt;Ross &amp; Weddell&gt;")
  expect text.contains(">1. Lambert azimuthal equal-area<") and text.contains(">Mercator<")
  expect text.count("cuts the region") == 6

  places = atlas.entries.filter_map(entry => text.find_bytes("{entry.chart.projection.title}<"))
  expect places.size == 12 and places[..11].is_sorted()
}

test "each card has its own map's close-up, globe and caption" {
  set_time_limit(120s)
  atlas = Atlas.new(survey_of(box(20.0, 50.0, 160.0, 215.0)), :area)
  cards = svg(atlas, "Pacific").lines().filter(line => line.contains("<path"))
  expect cards.size == 12
  for at, entry in atlas.entries {
    expect cards[at].contains(placed(atlas.draw(entry, :close_up, 840), 0, 0).xml())
    expect cards[at].contains(placed(atlas.draw(entry, :whole_globe, 304), 268, 315).xml())

    score = entry.verdict.score() else panic("every map can show this region")
    expect cards[at].contains(">{at + 1}. {entry.chart.projection.title}<")
    expect cards[at].contains(">score {percent(score.overall_error())}<")
    expect cards[at].contains(
      ">area {percent(score.area_error)}, shape {percent(score.shape_error)}<"
    )
    expect cards[at].contains("#e0a412") == (at == 0)
  }

  // No card hides another.
  expect Set.of(cards.map(text => text.cut('>').0)).size == 12
}

// Returns what the labels say, with a bar after each.
fn words_of(drawing: Html) -> Text {
  drawing.xml().split_text("</text>").filter_map(part => part.cut_last('>').1).join("|")
}

test "the legend gives the steps and the squares of the close-ups, and then of the globes" {
  expect words_of(legend(Atlas.new(survey_of(box(35.0, 50.0, -125.0, -65.0)), :area))).contains(
    "|0.05%|0.1%|0.2%|0.5%|1%|2%|5%|10%|on the close-ups, whose squares are 5°"
      + "|2%|5%|10%|20%|50%|100%|200%|500%|on the globes, whose squares are 15°|"
  )
}
