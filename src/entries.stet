// A map that has been judged, and which of two is the fairer.
import ./charts { Chart }
import ./scores { Favor, Verdict }
import ./survey { Survey }

pub data Entry { chart: Chart, verdict: Verdict }

// Less is fairer. No score makes up for cutting the region.
pub fn Entry.unfairness(self) -> (Int, Int) {
  match @verdict {
    :whole(score) => (0, score.billionths)
    :cut(score) => (1, score.billionths)
    :too_large => (2, 0)
  }
}

// Says, apart from `unfairness`, when the editor would be wrong to choose `chosen` over `other`.
pub spec fn is_beaten(chosen: Verdict, other: Verdict) -> Bool {
  match (chosen, other) {
    (:whole(ours), :whole(theirs)) | (:cut(ours), :cut(theirs)) =>
      theirs.billionths < ours.billionths
    (:cut(_), :whole(_)) | (:too_large, :whole(_)) | (:too_large, :cut(_)) => true
    else => false
  }
}

// Returns whether `rival` took the place of `best`. It has to be fairer, and not just as fair.
pub fn challenge(edit best: Entry, take rival: Entry) -> Bool {
  claim result == is_beaten((old best).verdict, (old rival).verdict)
  claim identical(best, if result { old rival } else { old best })

  if rival.unfairness() >= best.unfairness() { return false }
  best = rival
  true
}

// A map with a seam is only called whole if the seam misses the region.
pub spec fn hides_no_cut(entry: Entry, survey: Survey) -> Bool {
  if entry.verdict is :whole(_) and entry.chart.projection.has_seam {
    survey.region.span.stays_whole_around(entry.chart.center.longitude)
  } else {
    true
  }
}

// The entry has its own chart's verdict.
pub spec fn is_judged(entry: Entry, survey: Survey, favor: Favor) -> Bool {
  identical(entry.verdict, scores.judge(survey, entry.chart, favor)) and hides_no_cut(entry, survey)
}

pub fn try_center(survey: Survey, chart: Chart, favor: Favor) -> Entry {
  Entry { chart, verdict: scores.judge(survey, chart, favor) }
}
