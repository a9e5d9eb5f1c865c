// Finds the best center for each projection, and ranks the results.
import parallel
import ./charts { Chart, Projection }
import ./globe { Latitude, Place, quarter_turn }
import ./rounding { Rounding, middle_keeps_whole }
import ./scores { Favor, Verdict }
import ./survey { Survey }

pub data Entry { chart: Chart, verdict: Verdict }

// Less is fairer. No score makes up for cutting the region.
fn Entry.unfairness(self) -> (Int, Int) {
  match @verdict {
    :whole(score) => (0, score.billionths)
    :cut(score) => (1, score.billionths)
    :too_large => (2, 0)
  }
}

// Says, apart from `unfairness`, when the editor would be wrong to choose `chosen` over `other`.
spec fn is_beaten(chosen: Verdict, other: Verdict) -> Bool {
  match (chosen, other) {
    (:whole(ours), :whole(theirs)) | (:cut(ours), :cut(theirs)) =>
      theirs.billionths < ours.billionths
    (:cut(_), :whole(_)) | (:too_large, :whole(_)) | (:too_large, :cut(_)) => true
    else => false
  }
}

// Returns whether `rival` took the place of `best`. It has to be fairer, and not just as fair.
fn challenge(edit best: Entry, take rival: Entry) -> Bool {
  claim result == is_beaten((old best).verdict, (old rival).verdict)
  claim identical(best, if result { old rival } else { old best })

  if rival.unfairness() >= best.unfairness() { return false }
  best = rival
  true
}

spec fn is_fairest_first(entries: [Entry]) -> Bool {
  every above in 0..entries.size {
    every below in above..entries.size {
      not is_beaten(entries[above].verdict, entries[below].verdict)
    }
  }
}

fn ranked(take entries: List<Entry>) -> List<Entry> {
  claim is_permutation(result, old entries)
  claim is_fairest_first(result)
  claim every entry in old entries { not is_beaten(result[0].verdict, entry.verdict) }

  entries.sort_by(entry => entry.unfairness())
  entries
}

// A map with a seam is only called whole if the seam misses the region.
pub spec fn hides_no_cut(entry: Entry, survey: Survey) -> Bool {
  if entry.verdict is :whole(_) and entry.chart.projection.has_seam {
    survey.region.span.stays_whole_around(entry.chart.center.longitude)
  } else {
    true
  }
}

// Where every meridian scores alike, the map is centered on the land's middle one.
spec fn is_on_middle_if_alike(chart: Chart, survey: Survey) -> Bool {
  not chart.is_alike_on_every_meridian() or chart.center.longitude == survey.region.span.middle()
}

// Returns centers all over the region's ranges of latitude and longitude.
fn starting_centers(survey: Survey, south: Latitude, north: Latitude) -> List<Place> {
  claim result.size <= 42

  span = survey.region.span
  var centers = List<Place>()

  // The middle meridian is first, so that it's kept in a tie.
  for eighths in [0, -1, 1, -2, 2, -3, 3, 4] {
    longitude = globe.meridian(span.middle() + span.width * eighths / 8)
    for quarters in 0..=4 {
      centers.push(Place { latitude: south + (north - south) * quarters / 4, longitude })
    }
  }

  // The search can't walk from a center where a map has no score, so it needs one that fits.
  centers.push(survey.centroid())
  if survey.enclosing_center(scores.horizon) is some(center) { centers.push(center) }
  centers
}

// The search halves its steps this many times, down to a 4,000th of the region's size.
const halvings = 10

// Bonne can show any region, and the search starts on the region's middle meridian. So Bonne's map
// is whole unless the region goes right round the globe.
spec fn is_fit_to_keep(entry: Entry, survey: Survey, projection: Projection) -> Bool {
  entry.chart.projection == projection
    and hides_no_cut(entry, survey)
    and (projection != :bonne or survey.region.span.circles_globe() or entry.verdict is :whole(_))
}

data Step { north: Int = 0, east: Int = 0 }

// Returns the same projection with its center moved. It stops at a pole.
fn moved(chart: Chart, step: Step) -> Chart {
  center = Place {
    latitude: (chart.center.latitude + step.north).clamp(-quarter_turn, quarter_turn),
    longitude: globe.meridian(chart.center.longitude + step.east),
  }

  Chart.new(chart.projection, center, chart.spread)
}

// The entry has its own chart's verdict.
spec fn is_judged(entry: Entry, survey: Survey, favor: Favor) -> Bool {
  identical(entry.verdict, scores.judge(survey, entry.chart, favor)) and hides_no_cut(entry, survey)
}

// Tries a center, and then a step each way, which it takes if that helps.
fn look_around(survey: Survey, chart: Chart, step: Step, favor: Favor) -> Entry {
  claim every scores.judge(_, _, _) returned tried { not is_beaten(result.verdict, tried) }
  claim scores.judge.calls.size <= 5
  claim result.chart.projection == chart.projection and is_judged(result, survey, favor)

  var best = try_center(survey, chart, favor)
  for (north, east) in [(step.north, 0), (-step.north, 0), (0, step.east), (0, -step.east)] {
    _ = challenge(edit best, try_center(survey, moved(best.chart, Step { north, east }), favor))
  }

  best
}

const most_strides = 512

// Walks from a center for as long as that helps, by Hooke and Jeeves's pattern search. Each stride
// repeats the last one and is then corrected by a step each way, so the walk gathers speed along a
// trough, whichever way it slants.
fn walk(survey: Survey, start: Entry, step: Step, favor: Favor) -> Entry {
  claim not is_beaten(result.verdict, start.verdict)
  claim every scores.judge(_, _, _) returned tried { not is_beaten(result.verdict, tried) }
  claim scores.judge.calls.size <= 5 * most_strides
  claim result.chart.projection == start.chart.projection
  claim identical(result, start) or is_judged(result, survey, favor)

  var best = start, stride = Step {}
  for count in 0..most_strides {
    // `best` only ever gives way to a fairer map, so it stays the fairest of all that were judged.
    invariant every scores.judge(_, _, _) returned tried { not is_beaten(best.verdict, tried) }
    invariant scores.judge.calls.size <= 5 * count

    from = best.chart.center
    landing = look_around(survey, moved(best.chart, stride), step, favor)
    if challenge(edit best, landing) {
      to = best.chart.center
      stride = Step {
        north: to.latitude - from.latitude,
        east: globe.offset(from.longitude, to.longitude),
      }
    } else if stride == Step {} {
      break
    } else {
      stride = Step {}
    }
  }

  best
}

// Takes the best of the starting centers, and then walks from it for as long as that helps.
fn search(survey: Survey, projection: Projection, favor: Favor) -> Entry {
  claim every scores.judge(_, _, _) returned tried { not is_beaten(result.verdict, tried) }
  claim scores.judge.calls.size < 30_000
  claim identical(result.verdict, scores.judge(survey, result.chart, favor))
  claim is_fit_to_keep(result, survey, projection)

  spread = survey.spread()
  (south, north) = survey.latitudes()
  var best = try_center(survey, Chart.new(projection, survey.middle(), spread), favor)
  for center in starting_centers(survey, south, north) {
    _ = challenge(edit best, try_center(survey, Chart.new(projection, center, spread), favor))
  }

  (height, width) = (north - south, survey.region.span.width)
  for halving in 0..=halvings {
    // `best` only ever gives way to a fairer map, so it stays the fairest of all that were judged.
    invariant is_fit_to_keep(best, survey, projection)
    invariant every scores.judge(_, _, _) returned tried { not is_beaten(best.verdict, tried) }
    invariant scores.judge.calls.size <= 43 + halving * 5 * most_strides

    step = Step {
      north: max(height, width / 4) / (4 << halving),
      east: max(width, height / 4) / (4 << halving),
    }

    best = walk(survey, best, step, favor)
  }

  // Some projections are the same for any latitude, which may then have been left far off.
  level = Place { ..best.chart.center, latitude: survey.middle().latitude }
  var plainest = try_center(survey, Chart.new(projection, level, spread), favor)
  _ = challenge(edit plainest, best)
  plainest
}

// Moves a map to the middle meridian if all score alike, which never makes it less fair.
fn centered(survey: Survey, found: Entry, favor: Favor) -> Entry {
  claim if is_judged(found, survey, favor) { not is_beaten(result.verdict, found.verdict) }
  claim every scores.judge(_, _, _) returned tried { not is_beaten(result.verdict, tried) }
  claim scores.judge.calls.size <= 1
  claim is_judged(result, survey, favor) and is_on_middle_if_alike(result.chart, survey)
  claim result.chart.projection == found.chart.projection
  claim result.chart.center.latitude == found.chart.center.latitude
  claim result.chart.spread == found.chart.spread
  claim found.chart.is_alike_on_every_meridian() or identical(result.chart, found.chart)

  try_center(survey, scores.on_middle_if_alike(survey, found.chart), favor)
}

// A projection's fairest map, and where the search left it before any move to the middle meridian.
data Best { entry: Entry, uncentered: Chart }

fn best_center(survey: Survey, projection: Projection, favor: Favor) -> Best {
  // No map that was judged on the way is fairer than the one that's returned.
  claim every scores.judge(_, _, _) returned tried { not is_beaten(result.entry.verdict, tried) }

  // No region can keep the search busy.
  claim scores.judge.calls.size <= 30_000

  claim identical(result.entry.verdict, scores.judge(survey, result.entry.chart, favor))
  claim is_fit_to_keep(result.entry, survey, projection)
  claim is_on_middle_if_alike(result.entry.chart, survey)

  // The search itself isn't held to the middle, since a walk that reaches a pole needs its
  // longitude to tell which way to leave.
  found = search(survey, projection, favor)
  Best { entry: centered(survey, found, favor), uncentered: found.chart }
}

fn try_center(survey: Survey, chart: Chart, favor: Favor) -> Entry {
  Entry { chart, verdict: scores.judge(survey, chart, favor) }
}

// The chart is `exact` rounded. Where every meridian scores alike, it's on the rounded middle one.
spec fn is_rounded(chart: Chart, exact: Chart, survey: Survey, rounding: Rounding) -> Bool {
  middle = survey.region.span.middle()
  meridian = if chart.is_alike_on_every_meridian() { middle } else { exact.center.longitude }
  rounding.gives(chart, exact, meridian)
}

// Rounds a map and judges it afresh, since it may now cut the region, or not show all of it.
fn rounded(survey: Survey, exact: Entry, favor: Favor, rounding: Rounding) -> Entry {
  claim is_rounded(result.chart, exact.chart, survey, rounding)
  claim is_judged(result, survey, favor)

  // Albers can show any region, and no round meridian is nearer the middle than its own.
  claim if exact.chart.projection == :albers and rounding.can_keep_whole(survey.region.span) {
    result.verdict is :whole(_)
  }

  // Rounding can put an azimuthal map on a pole, and then it belongs on the middle meridian too.
  chart = rounding.chart(scores.on_middle_if_alike(survey, rounding.chart(exact.chart)))
  proof middle_keeps_whole(rounding, survey.region.span, chart.center.longitude)
  try_center(survey, chart, favor)
}

// Returns the map that stands for a projection in the ranking.
fn contender(survey: Survey, best: Entry, favor: Favor, rounding: Rounding?) -> Entry {
  if rounding is some(to) { rounded(survey, best, favor, to) } else { best }
}

pub data Ranking {
  entries: List<Entry>,      // the fairest first
  uncentered_winner: Chart,  // as it would be with no move to the middle meridian
}

// Returns every projection at its best center, rounded if that's asked for, with the fairest first.
pub fn rank(survey: Survey, favor: Favor, rounding: Rounding? = none) -> Ranking {
  claim result.entries.size == Projection.all.size and is_fairest_first(result.entries)
  claim every projection in Projection.all {
    any entry in result.entries { entry.chart.projection == projection }
  }

  claim every entry in result.entries {
    identical(entry.verdict, scores.judge(survey, entry.chart, favor))
  }

  claim every entry in result.entries { hides_no_cut(entry, survey) }
  claim if rounding is none {
    every entry in result.entries { is_on_middle_if_alike(entry.chart, survey) }
  }

  // With no rounding, no projection's search found a fairer map than the pick.
  claim if rounding is none {
    every projection in Projection.all {
      not is_beaten(result.entries[0].verdict, best_center(survey, projection, favor).entry.verdict)
    }
  }

  // With no rounding, the pick never cuts a region that leaves any meridian free.
  claim if rounding is none and not survey.region.span.circles_globe() {
    result.entries[0].verdict is :whole(_)
  }

  // With rounding, each projection is ranked as the rounding of the map that it would have had.
  claim if rounding is some(to) {
    every projection in Projection.all {
      any entry in result.entries {
        is_rounded(entry.chart, best_center(survey, projection, favor).entry.chart, survey, to)
      }
    }
  }

  // Rounding never leaves the pick cut if a seam on some round meridian would miss the region.
  claim if rounding is some(to) and to.can_keep_whole(survey.region.span) {
    result.entries[0].verdict is :whole(_)
  }

  best = parallel.map(Projection.all, it => best_center(survey, it, favor))
  contenders = parallel.map(best, it => contender(survey, it.entry, favor, rounding))
  prove every entry in contenders { is_judged(entry, survey, favor) }
  prove if rounding is none {
    every entry in contenders { is_on_middle_if_alike(entry.chart, survey) }
  }

  prove if rounding is none and not survey.region.span.circles_globe() {
    contenders[Int(Projection.bonne)].verdict is :whole(_)
  }

  prove if rounding is some(to) and to.can_keep_whole(survey.region.span) {
    contenders[Int(Projection.albers)].verdict is :whole(_)
  }

  entries = ranked(contenders)
  found = best[Int(entries[0].chart.projection)].uncentered
  Ranking { entries, uncentered_winner: if rounding is some(to) { to.chart(found) } else { found } }
}
