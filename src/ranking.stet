// Ranks the projections, each at its best center.
import parallel
import ./centering { best_center, is_on_middle_if_alike }
import ./charts { Chart, Projection }
import ./entries { Entry, hides_no_cut, is_beaten, is_judged }
import ./rounding { Rounding, is_rounded, rounded }
import ./scores { Favor }
import ./survey { Survey }

spec fn is_fairest_first(entries: [Entry]) -> Bool {
  every above in 0..entries.size {
    every below in above..entries.size {
      not is_beaten(entries[above].verdict, entries[below].verdict)
    }
  }
}

fn ranked(take entries: List<Entry>) -> List<Entry> {
  claim is_permutation(result, old entries)
  claim is_fairest_first(result)
  claim every entry in old entries { not is_beaten(result[0].verdict, entry.verdict) }

  entries.sort_by(entry => entry.unfairness())
  entries
}

// Returns the map that stands for a projection in the ranking.
fn contender(survey: Survey, best: Entry, favor: Favor, rounding: Rounding?) -> Entry {
  if rounding is some(to) { rounded(survey, best, favor, to) } else { best }
}

pub data Ranking {
  entries: List<Entry>,      // the fairest first
  uncentered_winner: Chart,  // as it would be with no move to the middle meridian
}

// Returns every projection at its best center, rounded if that's asked for, with the fairest first.
pub fn rank(survey: Survey, favor: Favor, rounding: Rounding? = none) -> Ranking {
  claim result.entries.size == Projection.all.size and is_fairest_first(result.entries)
  claim every projection in Projection.all {
    any entry in result.entries { entry.chart.projection == projection }
  }

  claim every entry in result.entries {
    identical(entry.verdict, scores.judge(survey, entry.chart, favor))
  }

  claim every entry in result.entries { hides_no_cut(entry, survey) }
  claim if rounding is none {
    every entry in result.entries { is_on_middle_if_alike(entry.chart, survey) }
  }

  // With no rounding, no projection's search found a fairer map than the pick.
  claim if rounding is none {
    every projection in Projection.all {
      not is_beaten(result.entries[0].verdict, best_center(survey, projection, favor).entry.verdict)
    }
  }

  // With no rounding, the pick never cuts a region that leaves any meridian free.
  claim if rounding is none and not survey.region.span.circles_globe() {
    result.entries[0].verdict is :whole(_)
  }

  // With rounding, each projection is ranked as the rounding of the map that it would have had.
  claim if rounding is some(to) {
    every projection in Projection.all {
      any entry in result.entries {
        is_rounded(entry.chart, best_center(survey, projection, favor).entry.chart, survey, to)
      }
    }
  }

  // Rounding never leaves the pick cut if a seam on some round meridian would miss the region.
  claim if rounding is some(to) and to.can_keep_whole(survey.region.span) {
    result.entries[0].verdict is :whole(_)
  }

  best = parallel.map(Projection.all, it => best_center(survey, it, favor))
  contenders = parallel.map(best, it => contender(survey, it.entry, favor, rounding))
  prove every entry in contenders { is_judged(entry, survey, favor) }

  prove if rounding is none and not survey.region.span.circles_globe() {
    contenders[Int(Projection.bonne)].verdict is :whole(_)
  }

  prove if rounding is some(to) and to.can_keep_whole(survey.region.span) {
    contenders[Int(Projection.albers)].verdict is :whole(_)
  }

  entries = ranked(contenders)
  found = best[Int(entries[0].chart.projection)].uncentered
  Ranking { entries, uncentered_winner: if rounding is some(to) { to.chart(found) } else { found } }
}
