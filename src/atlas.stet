// The ranked maps of one region, drawn in one style.
import ./entries { Entry, hides_no_cut }
import ./frames { Frame, Width }
import ./globe { degree }
import ./pictures { Picture }
import ./ranking { Ranking }
import ./rasters { Raster }
import ./region
import ./rings { Ring, has_no_hole }
import ./rounding { Rounding }
import ./scores { Favor }
import ./survey { Survey }
import ./tints { Scale }
import ./trimming

// `square` is the side of a checker square, as an angle.
pub data Style { square: Int, scale: Scale }

pub type Atlas {
  pub readonly survey: Survey,
  pub readonly favor: Favor,
  pub readonly entries: List<Entry>,  // the fairest first
  pub readonly close_up_style: Style,
  pub readonly globe_style: Style,
}

pub type Zoom = close_up | whole_globe

const globe_square = 15 * degree

// A small region's scale would give nearly all of the globe the deepest tint, so the globes have
// their own, as if for a continent with this error.
const globe_error = 0.05

// Returns a round angle, of which up to about 24 fit across the frame.
fn square_for(frame: Frame) -> Int {
  wanted = globe.from_degrees((frame.pixel_size * F64(frame.width) / 24.0).to_degrees())
  for power in 0..=6 {
    for digit in [1, 2, 5] {
      if digit * (10).pow(power) >= wanted { return digit * (10).pow(power) }
    }
  }

  if wanted <= 10 * degree { 10 * degree } else { globe_square }
}

pub fn Atlas.new(take survey: Survey, favor: Favor, rounding: Rounding? = none) -> Atlas {
  claim identical(result.survey, old survey) and result.favor == favor
  claim identical(result.entries, ranking.rank(old survey, favor, rounding).entries)
  claim every entry in result.entries { hides_no_cut(entry, result.survey) }

  Ranking { entries, uncentered_winner } = ranking.rank(survey, favor, rounding)
  best = entries[0].verdict.score() else panic("some projections can show any region")

  // All the close-ups share the squares, and centering the winner mustn't change the other maps.
  square = square_for(frames.close_up(uncentered_winner, survey, 800))
  Atlas {
    survey,
    favor,
    entries,
    close_up_style: Style { square, scale: Scale.new(favor, best.overall_error()) },
    globe_style: Style { square: globe_square, scale: Scale.new(favor, globe_error) },
  }
}

// No map that's cut open along a meridian and is called whole has a stripe in the coasts that
// remain. Where there's no hole, it has none in the editor's own outlines.
pub proof fn whole_maps_have_no_stripe(
  rings: [Ring],
  box_holes: Size,
  favor: Favor,
  rounding: Rounding?,
) {
  claim if trimming.remains(rings, box_holes) returns land
      and survey.of(land) returns some(surveyed)
      and Atlas.new(surveyed, favor, rounding) returns atlas {
    every entry in atlas.entries {
      if entry.verdict is :whole(_) and entry.chart.projection.has_seam {
        region.has_no_stripe_along(surveyed.region.coasts, entry.chart.center.longitude)
          and (not has_no_hole(rings) or region.has_no_stripe(rings, entry.chart.center.longitude))
      }
    }
  }

  region.coasts_follow_outlines(rings, box_holes)
}

// A chart that can't show the whole region has no close-up, so it always shows the globe.
pub fn Atlas.draw(self, entry: Entry, zoom: Zoom, width: Width) -> Picture {
  // The counts that are printed account for every pixel that's saved.
  claim result.counts.inside + result.counts.outside + result.counts.off_globe == result.colors.size
  claim result.width == width and result.colors.size == result.width * result.height

  // They're the counts of this map's own pixels, each under its own heading.
  claim any Raster.new(drawn, outlined, _) returned looked_up {
    identical(drawn, entry.chart)
      and identical(outlined, @survey.region)
      and result.counts == looked_up.counts()
  }

  (chart, score) = (entry.chart, entry.verdict.score())
  (frame, style) = if zoom == :close_up and score is not none {
    (frames.close_up(chart, @survey, width), @close_up_style)
  } else {
    (frames.whole_globe(chart, width), @globe_style)
  }

  raster = Raster.new(chart, @survey.region, frame)
  mean_log_area = score?.mean_log_area else 0.0
  var picture = pictures.paint(raster, style.square, place => {
    style.scale.tint(chart.stretch(place), mean_log_area)
  })

  for place in @survey.border {
    if chart.project(place) is some(point) and frame.pixel_at(point) is some((column, row)) {
      picture.mark_speck(raster, column, row)
    }
  }

  picture
}
