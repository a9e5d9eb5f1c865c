// Rounds a map's center and parallels to numbers that an atlas would print.
import ./charts { Chart }
import ./entries { Entry, is_judged, try_center }
import ./globe { Longitude, Place, degree }
import ./scores { Favor }
import ./span { Span }
import ./survey { Survey }

// What --round takes. Each step divides a quarter turn and the widest spread, so rounding never
// goes past either.
pub table Rounding | written: Str | step: Int {
  half             | "0.5"        | degree / 2
  one              | "1"          | degree
  five             | "5"          | 5 * degree
  ten              | "10"         | 10 * degree
}

// An angle that was moved by `shift` is now the nearest multiple of the step. Exactly halfway goes
// up, which is north or east.
spec fn Rounding.is_nearest(self, angle: Int, shift: Int) -> Bool {
  angle % @step == 0 and -@step < 2 * shift <= @step
}

// The chart is `exact` with its latitude and parallels rounded, on the rounded `meridian`.
spec fn Rounding.gives(self, chart: Chart, exact: Chart, meridian: Longitude) -> Bool {
  center = chart.center
  chart.projection == exact.projection
    and @is_nearest(center.latitude, center.latitude - exact.center.latitude)
    and @is_nearest(center.longitude, globe.offset(meridian, center.longitude))
    and @is_nearest(chart.spread, chart.spread - exact.spread)
}

// Some map with a seam and a round center would keep the span whole.
pub spec fn Rounding.can_keep_whole(self, span: Span) -> Bool {
  any center: Longitude { center % @step == 0 and span.stays_whole_around(center) }
}

// If any round meridian keeps the span whole, so does the one that's nearest to its middle.
pub proof fn middle_keeps_whole(rounding: Rounding, span: Span, center: Longitude) {
  claim if rounding.can_keep_whole(span)
      and rounding.is_nearest(center, globe.offset(span.middle(), center)) {
    span.stays_whole_around(center)
  }
}

fn Rounding.nearest(self, angle: Int) -> Int {
  claim @is_nearest(result, result - angle)

  (angle + @step / 2).floor_div(@step) * @step
}

fn Rounding.meridian(self, longitude: Longitude) -> Longitude {
  claim @is_nearest(result, globe.offset(longitude, result))

  globe.meridian(@nearest(longitude))
}

pub fn Rounding.chart(self, exact: Chart) -> Chart {
  claim @gives(result, exact, exact.center.longitude)

  center = Place {
    latitude: @nearest(exact.center.latitude),
    longitude: @meridian(exact.center.longitude),
  }

  Chart.new(exact.projection, center, @nearest(exact.spread))
}

// The chart is `exact` rounded. Where every meridian scores alike, it's on the rounded middle one.
pub spec fn is_rounded(chart: Chart, exact: Chart, survey: Survey, rounding: Rounding) -> Bool {
  middle = survey.region.span.middle()
  meridian = if chart.is_alike_on_every_meridian() { middle } else { exact.center.longitude }
  rounding.gives(chart, exact, meridian)
}

// Rounds a map and judges it afresh, since it may now cut the region, or not show all of it.
pub fn rounded(survey: Survey, exact: Entry, favor: Favor, rounding: Rounding) -> Entry {
  claim is_rounded(result.chart, exact.chart, survey, rounding)
  claim is_judged(result, survey, favor)

  // Albers can show any region, and no round meridian is nearer the middle than its own.
  claim if exact.chart.projection == :albers and rounding.can_keep_whole(survey.region.span) {
    result.verdict is :whole(_)
  }

  // Rounding can put an azimuthal map on a pole, and then it belongs on the middle meridian too.
  chart = rounding.chart(rounding.chart(exact.chart).on_middle_if_alike(survey.region.span))
  proof middle_keeps_whole(rounding, survey.region.span, chart.center.longitude)
  try_center(survey, chart, favor)
}
