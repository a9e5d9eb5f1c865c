// Words the ranking for the editor.
import ./charts { Chart, angle_decimals }
import ./entries { Entry }
import ./globe
import ./rasters { Counts }
import ./scores { Favor }
import ./survey { Survey }

const earth_radius_km = 6371.0088

// Writes a number that isn't negative to three significant digits, or all of its whole ones.
fn three_digits(number: F64, most_places: Int = 20) -> Text {
  var places = 0
  while places < most_places and number * (10.0).powi(places) < 99.95 { places += 1 }
  number.to_fixed(places)
}

// A score is kept to a billionth, which is the seventh decimal of a percentage.
const percent_places = 7

// Writes a logarithmic error as the percentage that it stands for, so that ln 2 is 100%.
pub fn percent(error: F64) -> Text {
  if error < 0.5e-9 { "0%" } else { "{three_digits(error.expm1() * 100.0, percent_places)}%" }
}

fn angle_text(angle: Int, positive: Str, negative: Str) -> Text {
  rounded = globe.degrees(angle).round_to(angle_decimals)
  "{rounded.abs().to_fixed(angle_decimals)}°{if rounded < 0.0 { negative } else { positive }}"
}

// Returns what the editor needs to set up the same chart elsewhere.
pub fn setup(chart: Chart) -> Text {
  center = chart.center
  text = "{angle_text(center.latitude, "N", "S")} {angle_text(center.longitude, "E", "W")}"
  if chart.projection is not :albers | :conformal_conic { return text }

  (south, north) = charts.standard_parallels(center, chart.spread)
  "{text}, parallels {angle_text(south, "N", "S")} {angle_text(north, "N", "S")}"
}

pub fn summary(survey: Survey, favor: Favor) -> Text {
  area = survey.area * earth_radius_km * earth_radius_km
  amount = if area < 1000.0 { three_digits(area) } else { rounded_area(area) }
  "about {amount} km², where {favor.name} matters more"
}

// The Earth isn't quite a sphere, so only the first three digits mean anything.
fn rounded_area(area: F64) -> Text {
  unit = (10.0).pow(area.log10().floor() - 2.0)
  (((area / unit).round() * unit).round().to_int()
    else panic("the area isn't finite")).with_commas()
}

// Names the winner, and a map that would beat it if the editor could live with a cut.
pub fn advice(entries: [Entry]) -> List<Text> {
  winner = entries[0]
  var lines: List<Text> = ["Fairest: {winner.chart.projection.title}, at {setup(winner.chart)}."]
  if winner.verdict is :cut(_) { lines.push("No map that was tried keeps the region whole.") }

  if winner.verdict is :whole(best)
      and entries.first_where(entry => entry.verdict is :cut(_)) is some(rival)
      and rival.verdict is :cut(score)
      and score.billionths < best.billionths {
    lines.push("{rival.chart.projection.title} stretches less, but cuts the region open.")
  }

  lines
}

pub const cut_remark = "cuts the region"
pub const too_large_remark = "can't show the whole region"

fn row(rank: Str, title: Str, numbers: [Text], rest: Str) -> Text {
  columns = numbers.map(number => " {number.pad_start(10)}").join("")
  "{rank.pad_start(2)}  {title.pad_end(28)}{columns}  {rest}\n"
}

pub fn ranking_table(entries: [Entry]) -> Text {
  var text = row("#", "Projection", ["Score", "Area", "Shape"], "Center")
  for at, entry in entries {
    title = entry.chart.projection.title
    text.add(match entry.verdict {
      :whole(score) | :cut(score) => {
        errors = [score.overall_error(), score.area_error, score.shape_error]
        remark = if entry.verdict is :cut(_) { " ({cut_remark})" } else { "" }
        row("{at + 1}", title, errors.map(percent), setup(entry.chart) + remark)
      }
      :too_large => row("-", title, ["-", "-", "-"], too_large_remark)
    })
  }

  text
}

// Lists each picture's file, with its pixels.
pub fn pixel_table(pictures: [(Text, Counts)]) -> Text {
  var text = row("", "Picture", ["Inside", "Outside", "Off globe"], "").trim_end() + "\n"
  for (name, counts) in pictures {
    numbers = [counts.inside, counts.outside, counts.off_globe].map(count => count.with_commas())
    text.add(row("", name, numbers, "").trim_end() + "\n")
  }

  text
}
