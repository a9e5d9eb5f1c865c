import ./globe { degree }
import ./helpers { box, place, survey_of }
import ./scores { Score }

expect [0.0, 1e-12, 1e-6, (1.09999).ln(), (2.0).ln(), (31.0).ln()].map(percent)
  == ["0%", "0%", "0.000100%", "10.0%", "100%", "3000%"]

type Digits = Int where 1000 <= it <= 9999
type Power = Int where -13 <= it <= -3

test "a percentage fits its column, and has no digit that's false or finer than a score" (
  digits: Digits,
  power: Power,
) {
  error = F64(digits) * (10.0).powi(power)
  text = percent(error)
  number = text.trim_suffix("%").to_float() else panic("it isn't a number")
  decimals = (text.trim_suffix("%").cut('.').1 else "").size
  expect text.size <= 10 and decimals <= 7
  expect (number == 0.0) == (text == "0%")

  last_digit = (10.0).powi(if text == "0%" { -7 } else { -decimals })
  expect number.is_near(error.expm1() * 100.0, 0.501 * last_digit)
  expect decimals == 7 or text == "0%" or number >= 99.9 * last_digit
}

expect setup(Chart.new(:bonne, place(-0.001, -179.5))) == "0.00°N 179.50°W"

expect setup(Chart.new(:albers, place(-5.0, 20.0), 8 * degree))
  == "5.00°S 20.00°E, parallels 13.00°S 3.00°N"

test "the whole globe has the Earth's area" {
  expect summary(survey_of(box(-90.0, 90.0, -180.0, 180.0)), :shape)
    == "about 510,000,000 km², where shape matters more"
}

test "a small region's area has three digits too" {
  expect summary(survey_of(box(0.0, 0.1, 0.0, 0.01)), :area)
    == "about 12.4 km², where area matters more"
}

test "each count is printed under its own heading" {
  expect pixel_table([("bonne.ppm", Counts { inside: 1_234, outside: 56, off_globe: 7 })]).lines()
    == [
      "    Picture                          Inside    Outside  Off globe",
      "    bonne.ppm                         1,234         56          7",
    ]
}

fn score_of(billionths: Int) -> Score {
  Score { mean_log_area: 0.0, area_error: 0.02, shape_error: 0.03, billionths }
}

test "cut maps are marked, and one that stretches less than the winner is mentioned" {
  center = place(80.0, 0.0)
  entries = [
    Entry { chart: Chart.new(:stereographic, center), verdict: :whole(score_of(25_000_000)) },
    Entry { chart: Chart.new(:bonne, center), verdict: :cut(score_of(21_000_000)) },
    Entry { chart: Chart.new(:mercator, center), verdict: :too_large },
  ]
  expect ranking_table(entries).lines() == [
    " #  Projection                        Score       Area      Shape  Center",
    " 1  Stereographic                     2.53%      2.02%      3.05%  80.00°N 0.00°E",
    " 2  Bonne                             2.12%      2.02%      3.05%  80.00°N 0.00°E (cuts the region)",
    " -  Mercator                              -          -          -  can't show the whole region",
  ]
  expect advice(entries) == [
    "Fairest: Stereographic, at 80.00°N 0.00°E.",
    "Bonne stretches less, but cuts the region open.",
  ]
  expect advice(entries[1..])[1] == "No map that was tried keeps the region whole."
}
