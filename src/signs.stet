// Reads the signs of why a tiler isn't right.
import ./bench { Trial }
import ./border { Axis, Border }
import ./cell { Cell }
import ./cure { Cure }
import ./grid { Grid }
import ./report { Report }
import ./sample_size { can_test }
import ./shift { Shift }
import ./survey { Influence, Survey }
import ./tiler { Tiler }
import ./wrapping { own_reach }

// Evidence of a cause. An operation can show several.
pub type Sign =
  // The tiler's border doesn't cover this one, which is needed.
  | narrow_border(Border)
  // The tiler's border covers the reach but has errors, and it isn't whole blocks.
  | splits_blocks
  // Diagonal neighbors are needed, and the tiler doesn't borrow from them.
  | missing_corners
  // The tiler and the operation disagree about what lies beyond the outer edge.
  | wrong_edges
  // Influence leaves by one edge and comes in at the opposite one, and the tiler doesn't wrap.
  | wraps_around(Axis)
  | position_dependence(Shift)
  // Influence went farther than any border that the samples can test. This went the farthest
  // along such an axis.
  | global_dependence(Influence)
  // Nothing is recommended or offered. The samples can test the reach, but not this border, which
  // is the whole blocks that cover it.
  | untested_blocks(Border)
  // The tilings needed a wider border than any one cell's influence did, even in whole blocks.
  // Other data may need more.
  | hidden_influence
  // There are errors, and none of the above accounts for them.
  | unexplained

pub Sign is Shown {
  fn text(self) -> Text {
    match self {
      :narrow_border(needed) => "Narrow border: it needs {needed}."
      :splits_blocks =>
        "Split blocks: the border isn't whole blocks, so pieces start or end inside one."
      :missing_corners => "Missing corners: tiles need cells from their diagonal neighbors."
      :wrong_edges => "Wrong edges: the tiler and the operation treat the outer edge differently."
      :wraps_around(axis) =>
        "Wraps around: along {axis.name}, influence crosses to the opposite edge."
      :position_dependence(shift) => {
        period = shift.period.map(cells => " It repeats every {cells} cells.") else ""
        "Position dependence: moving the origin by {shift.distance} along {shift.axis.name} "
          + "changed {shift.changed} in sample {shift.sample}.{period}"
      }
      :global_dependence(far) => {
        "Global dependence: disturbing {far.disturbed} changed {far.changed} in sample {far.sample}. "
          + "If the reach does end, it takes a larger sample to show that."
      }
      :untested_blocks(border) => {
        "Untested blocks: in whole blocks the reach is {border}, and it takes a larger sample to test that."
      }
      :hidden_influence => {
        "Hidden influence: tiles needed more than any one cell's reach, so other data may need more still."
      }
      :unexplained => {
        "Unexplained errors: the result may depend on a piece's size, on many far cells together or on rounding."
      }
    }
  }
}

// Reads the signs from a report that has all but those.
pub fn signs_of<T: Cell>(
  samples: [Grid<T>],
  report: Report<T>,
  survey: Survey,
  cure: Cure<T>?,
  shifts: [Shift],
  needs_wrap: [Axis],
  limit: Border,
) -> List<Sign> {
  // A tiler is never turned down without a word.
  claim report.is_enough() or not result.is_empty()
  claim result.any(sign => sign is :wraps_around(_))
    == (report.recommended is none and not needs_wrap.is_empty())

  tiler = report.tiler
  reach = own_reach(survey, limit)
  needed = cure?.tiler.border else reach
  var signs = List<Sign>()

  if limit.covers(needed) and not tiler.border.covers(needed) { signs.push(:narrow_border(needed)) }
  splits_blocks = not tiler.block.divides(tiler.border)
    and tiler.border.covers(report.reach)
    and report.recommended is not none
    and report.worst_trial() is not none
  if splits_blocks { signs.push(:splits_blocks) }

  if report.recommended is none {
    // What's diagonal for the user's block needn't be for a remedy's.
    needs_corners = cure?.tiler.borrows_corners else survey.is_diagonal
    if needs_corners and not tiler.borrows_corners { signs.push(:missing_corners) }

    has_wrong_edges = match cure {
      some(found) => found.change is :edges
      none => not needs_wrap.is_empty()
        or (tiler.border.covers(reach) and report.trials.any(shows_only_edge))
    }

    if has_wrong_edges { signs.push(:wrong_edges) }
    for axis in needs_wrap { signs.push(:wraps_around(axis)) }
  }

  for shift in shifts { signs.push(:position_dependence(shift)) }
  too_far = Axis.all
    .filter(axis => not limit.covers_along(axis, needed))
    .filter_map(axis => survey.farthest_along(axis))
  if too_far.max_by(influence => influence.distance()) is some(influence) {
    signs.push(:global_dependence(influence))
  }

  has_cure = cure is not none
  in_blocks = tiler.block.round_up(report.reach)
  lacks_room = can_test(samples, Tiler { ..tiler, border: report.reach })
    and not can_test(samples, Tiler { ..tiler, border: in_blocks })
  if lacks_room and not has_cure { signs.push(:untested_blocks(in_blocks)) }

  // A narrow border isn't the whole story unless some border is known to work.
  is_explained = signs.any(sign => has_cure or sign is not :narrow_border(_))
  if not report.is_enough() and not is_explained { signs.push(:unexplained) }

  if not in_blocks.covers(needed) and report.recommended is not none {
    signs.push(:hidden_influence)
  }

  signs
}

// Whether a trial with no seams still went wrong, and only at the outer edge.
fn shows_only_edge(trial: Trial) -> Bool {
  is_seamless = trial.tiling.widths.size == 1 and trial.tiling.heights.size == 1
  is_seamless and 0 < trial.errors.count(:outer_edge) == trial.errors.wrong_count()
}
