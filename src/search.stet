// Searches for the center at which one projection draws a region most fairly.
import ./charts { Chart, Projection }
import ./entries { Entry, challenge, hides_no_cut, is_beaten, is_judged, try_center }
import ./globe { Latitude, Place, quarter_turn }
import ./scores { Favor }
import ./survey { Survey }

// Returns centers all over the region's ranges of latitude and longitude.
fn starting_centers(survey: Survey, south: Latitude, north: Latitude) -> List<Place> {
  claim result.size <= 42

  span = survey.region.span
  var centers = List<Place>()

  // The middle meridian is first, so that it's kept in a tie.
  for eighths in [0, -1, 1, -2, 2, -3, 3, 4] {
    longitude = globe.meridian(span.middle() + span.width * eighths / 8)
    for quarters in 0..=4 {
      centers.push(Place { latitude: south + (north - south) * quarters / 4, longitude })
    }
  }

  // The search can't walk from a center where a map has no score, so it needs one that fits.
  centers.push(survey.centroid())
  if survey.enclosing_center(scores.horizon) is some(center) { centers.push(center) }
  centers
}

// The search halves its steps this many times, down to a 4,000th of the region's size.
const halvings = 10

// Bonne can show any region, and the search starts on the region's middle meridian. So Bonne's map
// is whole unless the region goes right round the globe.
pub spec fn is_fit_to_keep(entry: Entry, survey: Survey, projection: Projection) -> Bool {
  entry.chart.projection == projection
    and hides_no_cut(entry, survey)
    and (projection != :bonne or survey.region.span.circles_globe() or entry.verdict is :whole(_))
}

data Step { north: Int = 0, east: Int = 0 }

// Returns the same projection with its center moved. It stops at a pole.
fn moved(chart: Chart, step: Step) -> Chart {
  center = Place {
    latitude: (chart.center.latitude + step.north).clamp(-quarter_turn, quarter_turn),
    longitude: globe.meridian(chart.center.longitude + step.east),
  }

  Chart.new(chart.projection, center, chart.spread)
}

// Tries a center, and then a step each way, which it takes if that helps.
fn look_around(survey: Survey, chart: Chart, step: Step, favor: Favor) -> Entry {
  claim every scores.judge(_, _, _) returned tried { not is_beaten(result.verdict, tried) }
  claim scores.judge.calls.size <= 5
  claim result.chart.projection == chart.projection and is_judged(result, survey, favor)

  var best = try_center(survey, chart, favor)
  for (north, east) in [(step.north, 0), (-step.north, 0), (0, step.east), (0, -step.east)] {
    _ = challenge(edit best, try_center(survey, moved(best.chart, Step { north, east }), favor))
  }

  best
}

const most_strides = 512

// Walks from a center for as long as that helps, by Hooke and Jeeves's pattern search. Each stride
// repeats the last one and is then corrected by a step each way, so the walk gathers speed along a
// trough, whichever way it slants.
fn walk(survey: Survey, start: Entry, step: Step, favor: Favor) -> Entry {
  claim not is_beaten(result.verdict, start.verdict)
  claim every scores.judge(_, _, _) returned tried { not is_beaten(result.verdict, tried) }
  claim scores.judge.calls.size <= 5 * most_strides
  claim result.chart.projection == start.chart.projection
  claim identical(result, start) or is_judged(result, survey, favor)

  var best = start, stride = Step {}
  for count in 0..most_strides {
    // `best` only ever gives way to a fairer map, so it stays the fairest of all that were judged.
    invariant every scores.judge(_, _, _) returned tried { not is_beaten(best.verdict, tried) }
    invariant scores.judge.calls.size <= 5 * count

    from = best.chart.center
    landing = look_around(survey, moved(best.chart, stride), step, favor)
    if challenge(edit best, landing) {
      to = best.chart.center
      stride = Step {
        north: to.latitude - from.latitude,
        east: globe.offset(from.longitude, to.longitude),
      }
    } else if stride == Step {} {
      break
    } else {
      stride = Step {}
    }
  }

  best
}

// Takes the best of the starting centers, and then walks from it for as long as that helps.
pub fn search(survey: Survey, projection: Projection, favor: Favor) -> Entry {
  claim every scores.judge(_, _, _) returned tried { not is_beaten(result.verdict, tried) }
  claim scores.judge.calls.size < 30_000
  claim identical(result.verdict, scores.judge(survey, result.chart, favor))
  claim is_fit_to_keep(result, survey, projection)

  spread = survey.spread()
  (south, north) = survey.latitudes()
  var best = try_center(survey, Chart.new(projection, survey.middle(), spread), favor)
  for center in starting_centers(survey, south, north) {
    _ = challenge(edit best, try_center(survey, Chart.new(projection, center, spread), favor))
  }

  (height, width) = (north - south, survey.region.span.width)
  for halving in 0..=halvings {
    // `best` only ever gives way to a fairer map, so it stays the fairest of all that were judged.
    invariant is_fit_to_keep(best, survey, projection)
    invariant every scores.judge(_, _, _) returned tried { not is_beaten(best.verdict, tried) }
    invariant scores.judge.calls.size <= 43 + halving * 5 * most_strides

    step = Step {
      north: max(height, width / 4) / (4 << halving),
      east: max(width, height / 4) / (4 << halving),
    }

    best = walk(survey, best, step, favor)
  }

  // Some projections are the same for any latitude, which may then have been left far off.
  level = Place { ..best.chart.center, latitude: survey.middle().latitude }
  var plainest = try_center(survey, Chart.new(projection, level, spread), favor)
  _ = challenge(edit plainest, best)
  plainest
}
