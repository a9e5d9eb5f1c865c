// Lays out all the maps on one SVG sheet, in order of rank.
import colors { Color }
import markup
import ./atlas { Atlas }
import ./entries { Entry }
import ./globe
import ./pictures { Picture }
import ./report { percent }
import ./tints { Fault, Tint }

const columns = 3
const margin = 32
const header_height = 212
const map_width = 420
const map_height = map_width * 3 / 4
const globe_width = 152
const card_height = map_height + globe_width * 3 / 4

// A map has this many pixels to each of the sheet's, so that its lines look smooth.
const fineness = 2

// Returns the picture's rows as level strokes, in a path for each color.
fn strokes(picture: Picture) -> Map<u32, (Color, Text)> {
  var paths = Map<u32, (Color, Text)>()
  for row in 0..picture.height {
    line = picture.colors[row * picture.width..(row + 1) * picture.width]
    var start = 0
    for end in 1..=line.size {
      color = line[start]
      if end < line.size and line[end] == color { continue }

      paths.get_or_insert(color.rgba, (color, "")).1.add("M{start} {row}h{end - start}")
      start = end
    }
  }

  paths
}

fn placed(picture: Picture, x: Int, y: Int) -> Html {
  var paths = List<Html>()
  for (color, path) in strokes(picture).values().sorted_by(((color, _)) => color == pictures.ink) {
    paths.push("<path stroke='{color}' d='{path}'/>")
  }

  // A stroke is centered on its line, so the lines move down to the middles of their rows. Strokes
  // overlap, with the ink on top, or a viewer would let the paper show between the rows.
  scale = 1.0 / F64(fineness)
  "<g transform='translate({x} {y}) scale({scale}) translate(0 0.5)' stroke-width='2'>{paths}</g>"
}

fn label(x: Int, y: Int, size: Int, text: Str, is_bold: Bool = false) -> Html {
  weight = if is_bold { 700 } else { 400 }
  "<text x='{x}' y='{y}' font-size='{size}' font-weight='{weight}'>{text}</text>"
}

fn caption(entry: Entry) -> List<Text> {
  score = entry.verdict.score() else return [report.too_large_remark]
  remark = if entry.verdict is :cut(_) { ", but {report.cut_remark}" } else { "" }
  [
    "score {percent(score.overall_error())}{remark}",
    "area {percent(score.area_error)}, shape {percent(score.shape_error)}",
  ] + report.setup(entry.chart).split(',').map(part => part.trim().text())
}

fn card(atlas: Atlas, at: Int) -> Html {
  entry = atlas.entries[at]
  var parts: List<Html> = [
    "<rect width='{map_width}' height='{card_height}' fill='#fff'/>",
    placed(atlas.draw(entry, :close_up, map_width * fineness), 0, 0),
    placed(
      atlas.draw(entry, :whole_globe, globe_width * fineness),
      map_width - globe_width,
      map_height,
    ),
  ]

  rank = if entry.verdict is :too_large { "" } else { "{at + 1}. " }
  parts.push(label(10, map_height + 24, 14, "{rank}{entry.chart.projection.title}", is_bold: true))
  for line, text in caption(entry) { parts.push(label(10, map_height + 46 + line * 18, 12, text)) }

  if at == 0 {
    parts.push("""
      <rect x='-3' y='-3' width='{map_width + 6}' height='{card_height + 6}' fill='none' stroke='#e0a412' stroke-width='6'/>
      """)
  }

  x = margin + at % columns * (map_width + margin)
  y = header_height + at / columns * (card_height + margin)
  "<g transform='translate({x} {y})'>{parts}</g>\n"
}

fn legend(atlas: Atlas) -> Html {
  swatch = 56
  right = (tints.deepest + 1) * swatch + 10
  var parts = List<Html>()
  for row, fault in Fault.all {
    y = row * 20
    for depth in 0..=tints.deepest {
      color = Tint { fault, depth }.color(false, true)
      parts.push("<rect x='{depth * swatch}' y='{y}' width='{swatch}' height='18' fill='{color}'/>")
    }

    parts.push(label(right, y + 14, 12, fault.label))
  }

  for row, (style, maps) in [(atlas.close_up_style, "close-ups"), (atlas.globe_style, "globes")] {
    y = 74 + row * 16
    for at, step in style.scale.steps {
      amount = (step.expm1() * 100.0).round_to(9).without_exponent()
      text = label((at + 1) * swatch, y, 11, "{amount}%")
      parts.push("<g text-anchor='middle'>{text}</g>")
    }

    side = globe.degrees(style.square).without_exponent()
    parts.push(label(right, y, 12, "on the {maps}, whose squares are {side}°"))
  }

  notes = [
    "The tint is the local error, with area and shape blended as they are in the score.",
    "A score is that error's root mean square over the region, by true area. Lower is fairer.",
  ]
  for row, note in notes { parts.push(label(700, row * 20 + 14, 12, note)) }

  "<g transform='translate({margin} 100)'>{parts}</g>\n"
}

pub fn svg(atlas: Atlas, name: Str) -> Text {
  width = margin + columns * (map_width + margin)
  height = header_height + atlas.entries.size.ceil_div(columns) * (card_height + margin)
  title = label(margin, 48, 26, "How much maps exaggerate", is_bold: true)
  subtitle = label(margin, 76, 15, "{name}: {report.summary(atlas.survey, atlas.favor)}")
  cards = List.filled_by(atlas.entries.size, at => card(atlas, at))
  page: Html = """
    <svg xmlns='http://www.w3.org/2000/svg' width='{width}' height='{height}' viewBox='0 0 {width} {height}' font-family='Helvetica, Arial, sans-serif' fill='#1c2230'>
    <rect width='{width}' height='{height}' fill='#f1eee8'/>
    {title}{subtitle}
    {legend(atlas)}{cards}</svg>
    """
  page.xml()
}
