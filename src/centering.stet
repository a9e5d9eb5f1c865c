// Settles each projection's center: where the search left it, or on the land's middle meridian.
import ./charts { Chart, Projection }
import ./entries { Entry, is_beaten, is_judged, try_center }
import ./scores { Favor }
import ./search { is_fit_to_keep, search }
import ./survey { Survey }

// Where every meridian scores alike, the map is centered on the land's middle one.
pub spec fn is_on_middle_if_alike(chart: Chart, survey: Survey) -> Bool {
  not chart.is_alike_on_every_meridian() or chart.center.longitude == survey.region.span.middle()
}

// Moves a map to the middle meridian if all score alike, which never makes it less fair.
fn centered(survey: Survey, found: Entry, favor: Favor) -> Entry {
  claim if is_judged(found, survey, favor) { not is_beaten(result.verdict, found.verdict) }
  claim every scores.judge(_, _, _) returned tried { not is_beaten(result.verdict, tried) }
  claim scores.judge.calls.size <= 1
  claim is_judged(result, survey, favor) and is_on_middle_if_alike(result.chart, survey)
  claim result.chart.projection == found.chart.projection
  claim result.chart.center.latitude == found.chart.center.latitude
  claim result.chart.spread == found.chart.spread
  claim found.chart.is_alike_on_every_meridian() or identical(result.chart, found.chart)

  try_center(survey, found.chart.on_middle_if_alike(survey.region.span), favor)
}

// A projection's fairest map, and where the search left it before any move to the middle meridian.
pub data Best { entry: Entry, uncentered: Chart }

pub fn best_center(survey: Survey, projection: Projection, favor: Favor) -> Best {
  // No map that was judged on the way is fairer than the one that's returned.
  claim every scores.judge(_, _, _) returned tried { not is_beaten(result.entry.verdict, tried) }

  // No region can keep the search busy.
  claim scores.judge.calls.size <= 30_000

  claim identical(result.entry.verdict, scores.judge(survey, result.entry.chart, favor))
  claim is_fit_to_keep(result.entry, survey, projection)
  claim is_on_middle_if_alike(result.entry.chart, survey)

  // The search itself isn't held to the middle, since a walk that reaches a pole needs its
  // longitude to tell which way to leave.
  found = search(survey, projection, favor)
  Best { entry: centered(survey, found, favor), uncentered: found.chart }
}
