// Judges how fairly one chart draws a region.
//
// A map can be printed at any size, so an area's error is measured from the region's mean scale.
// Errors are logarithms, which makes twice too large as bad as twice too small.
import ./charts { Chart }
import ./globe { Longitude, quarter_turn }
import ./survey { Survey }

// What matters more to the editor, and the weight that this gives to errors of area.
pub table Favor | area_weight: F64 {
  area          | 0.9
  shape         | 0.1
}

// Returns one error that stands for both kinds.
pub fn Favor.blend(self, area_error: F64, shape_error: F64) -> F64 {
  (@area_weight * area_error.powi(2) + (1.0 - @area_weight) * shape_error.powi(2)).sqrt()
}

pub data Score {
  mean_log_area: F64,
  area_error: F64,   // the root mean square over the region
  shape_error: F64,  // likewise
  billionths: Int,   // the blend of both, rounded so that noise can't decide a tie
}

pub fn Score.overall_error(self) -> F64 { F64(@billionths) / 1e9 }

pub fn score(survey: Survey, chart: Chart, favor: Favor) -> Score {
  stretches = survey.samples.map(sample => (sample.area / survey.area, chart.stretch(sample.place)))
  logs = stretches.map(((share, stretch)) => (share, stretch.log_area(), stretch.log_shape()))
  mean_log_area = logs.sum(((share, area, _)) => share * area)
  area_error = logs.sum(((share, area, _)) => share * (area - mean_log_area).powi(2)).sqrt()
  shape_error = logs.sum(((share, _, shape)) => share * shape.powi(2)).sqrt()

  billionths = (favor.blend(area_error, shape_error) * 1e9).round().to_int()
    else panic("a chart that shows the region stretches it infinitely")
  Score { mean_log_area, area_error, shape_error, billionths }
}

// A chart shows the region in one piece, or cuts it open, or can't show all of it.
pub type Verdict = whole(Score) | cut(Score) | too_large

pub fn Verdict.score(self) -> Score? {
  match self {
    :whole(found) | :cut(found) => found
    :too_large => none
  }
}

// These are in degrees. They leave a margin for what lies between two places of the border.
pub const horizon = 89.9
const far_side = 179.0

// Returns whether the region is less than a quarter turn of longitude from this meridian, however
// far it goes toward the poles.
fn is_in_gore(survey: Survey, meridian: Longitude) -> Bool {
  span = survey.region.span
  west = globe.offset(meridian, span.west)
  -horizon < globe.degrees(west) and globe.degrees(west + span.width) < horizon
}

fn reaches_either_pole(survey: Survey) -> Bool {
  survey.reaches_pole(quarter_turn) or survey.reaches_pole(-quarter_turn)
}

fn can_show(survey: Survey, chart: Chart) -> Bool {
  latitude = chart.center.latitude
  match chart.projection {
    :orthographic => survey.is_within(horizon, chart.center)
    :transverse_mercator => {
      is_in_gore(survey, chart.center.longitude) or survey.is_within(horizon, chart.center)
    }
    :stereographic => survey.is_within(far_side, chart.center)
    :mercator => not charts.prints_as_pole(latitude) and not reaches_either_pole(survey)
    :cylindrical_equal_area | :equirectangular => not charts.prints_as_pole(latitude)

    // On the equator, this cone is Mercator's cylinder.
    :conformal_conic if charts.prints_as_equator(latitude) => not reaches_either_pole(survey)
    :conformal_conic => {
      not survey.reaches_pole(if latitude < 0 { quarter_turn } else { -quarter_turn })
    }
    :azimuthal_equal_area | :azimuthal_equidistant | :albers | :bonne | :mollweide => true
  }
}

pub fn judge(survey: Survey, chart: Chart, favor: Favor) -> Verdict {
  // A map that's cut open along a meridian only counts as whole if the cut misses the region.
  claim if result is :whole(_) and chart.projection.has_seam {
    survey.region.span.stays_whole_around(chart.center.longitude)
  }

  // Meridians that are alike are all measured on one, so that rounding can't tell them apart. They
  // differ only in where the seam falls.
  measured = chart.on_middle_if_alike(survey.region.span)
  if not can_show(survey, measured) { return :too_large }

  is_whole = if chart.projection.has_seam {
    survey.region.span.stays_whole_around(chart.center.longitude)
  } else {
    survey.is_within(far_side, measured.center)
  }

  found = score(survey, measured, favor)
  if is_whole { :whole(found) } else { :cut(found) }
}
