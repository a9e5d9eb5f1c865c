import ./charts { Projection, Spread }
import ./globe { Place, degree, quarter_turn }
import ./helpers { box, place, survey_of }
import ./scores { Score }

expect [0.0, 1e-12, 1e-6, (1.09999).ln(), (2.0).ln(), (31.0).ln()].map(percent)
  == ["0%", "0%", "0.000100%", "10.0%", "100%", "3000%"]

type Digits = Int where 1000 <= it <= 9999
type Power = Int where -13 <= it <= -3

test "a percentage fits its column, and has no digit that's false or finer than a score" (
  digits: Digits,
  power: Power,
) {
  error = F64(digits) * (10.0).powi(power)
  text = percent(error)
  number = text.trim_suffix("%").to_float() else panic("it isn't a number")
  decimals = (text.trim_suffix("%").cut('.').1 else "").size
  expect text.size <= 10 and decimals <= 7
  expect (number == 0.0) == (text == "0%")

  last_digit = (10.0).powi(if text == "0%" { -7 } else { -decimals })
  expect number.is_near(error.expm1() * 100.0, 0.501 * last_digit)
  expect decimals == 7 or text == "0%" or number >= 99.9 * last_digit
}

expect setup(Chart.new(:bonne, place(-0.001, -179.5))) == "0.00°N 179.50°W"

expect setup(Chart.new(:albers, place(-5.0, 20.0), 8 * degree))
  == "5.00°S 20.00°E, parallels 13.00°S 3.00°N"

test "the whole globe has the Earth's area" {
  expect summary(survey_of(box(-90.0, 90.0, -180.0, 180.0)), :shape)
    == "about 510,000,000 km², where shape matters more"
}

test "a small region's area has three digits too" {
  expect summary(survey_of(box(0.0, 0.1, 0.0, 0.01)), :area)
    == "about 12.4 km², where area matters more"
}

test "each count is printed under its own heading" {
  expect pixel_table([("bonne.ppm", Counts { inside: 1_234, outside: 56, off_globe: 7 })]).lines()
    == [
      "    Picture                          Inside    Outside  Off globe",
      "    bonne.ppm                         1,234         56          7",
    ]
}

fn score_of(billionths: Int) -> Score {
  Score { mean_log_area: 0.0, area_error: 0.02, shape_error: 0.03, billionths }
}

test "cut maps are marked, and one that stretches less than the winner is mentioned" {
  center = place(80.0, 0.0)
  entries = [
    Entry { chart: Chart.new(:stereographic, center), verdict: :whole(score_of(25_000_000)) },
    Entry { chart: Chart.new(:bonne, center), verdict: :cut(score_of(21_000_000)) },
    Entry { chart: Chart.new(:mercator, center), verdict: :too_large },
  ]
  expect ranking_table(entries).lines() == [
    " #  Projection                        Score       Area      Shape  Center",
    " 1  Stereographic                     2.53%      2.02%      3.05%  80.00°N 0.00°E",
    " 2  Bonne                             2.12%      2.02%      3.05%  80.00°N 0.00°E (cuts the region)",
    " -  Mercator                              -          -          -  can't show the whole region",
  ]
  expect advice(entries) == [
    "Fairest: Stereographic, at 80.00°N 0.00°E.",
    "Bonne stretches less, but cuts the region open.",
  ]
  expect advice(entries[1..])[1] == "No map that was tried keeps the region whole."
}

// In millionths of a degree. A latitude is printed to the nearest 10,000.
type Nudge = Int where 0 <= it <= 10_000

// Returns this one, and those where the printed latitude changes.
fn nudges_with(drawn: Nudge) -> List<Int> { [drawn, 0, 4999, 5000, 5001] }

test "a cone that's printed with a parallel at a pole is the azimuthal map, or has its point" (
  nudge: Nudge,
  spread: Spread,
  favor: Favor,
) {
  set_time_limit(120s)
  side = each(-1, 1)
  land = survey_of(box(F64(side * 78 - 10), F64(side * 78 + 10), -180.0, 20.0))
  pole = Place { latitude: side * quarter_turn, longitude: 0 }
  polar = scores.score(land, Chart.new(:stereographic, pole), favor)
  for short in nudges_with(nudge) {
    center = Place { latitude: side * (quarter_turn - spread - short), longitude: 0 }
    (conformal, albers) =
      (Chart.new(:conformal_conic, center, spread), Chart.new(:albers, center, spread))
    is_at_pole = (setup(conformal).cut(',').1 else "").contains("90.00°")
    if is_at_pole {
      found = scores.judge(land, conformal, favor).score() else panic("it has no score")
      expect found.area_error.is_near(polar.area_error, 1e-12) and found.shape_error == 0.0
    }

    // Any other Albers map draws the pole as an arc.
    apex = albers.project(pole) else panic("the pole isn't drawn")
    expect (apex.x.hypot(apex.y) < 1e-12) == is_at_pole
  }
}

test "a cylinder has a score just when it isn't printed at a pole" (nudge: Nudge) {
  set_time_limit(120s)
  (land, side) = (survey_of(box(86.0, 88.0, 10.0, 40.0)), each(-1, 1))
  for projection in [Projection.mercator, :cylindrical_equal_area, :equirectangular] {
    for short in nudges_with(nudge) {
      chart = Chart.new(projection, Place { latitude: side * (quarter_turn - short), longitude: 0 })
      expect (scores.judge(land, chart, :area) is :too_large) == setup(chart).starts_with("90.00°")
    }
  }
}

test "a conformal conic shows a pole just when it's printed on that side of the equator" (
  nudge: Nudge,
  spread: Spread,
) {
  set_time_limit(120s)
  (land, letter) =
    each((box(-80.0, 90.0, -60.0, 20.0), "°N"), (box(-90.0, 80.0, -60.0, 20.0), "°S"))
  gore = survey_of(land)
  for latitude in nudges_with(nudge).flat_map(it => [-it, it]) {
    chart = Chart.new(:conformal_conic, Place { latitude, longitude: 0 }, spread)
    expect (scores.judge(gore, chart, :shape) is not :too_large)
      == setup(chart).starts_with("0.01{letter}")
  }
}
