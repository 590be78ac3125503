// Reads the signs of why a tiler isn't right.
import ./bench { Trial }
import ./border { Axis, Border }
import ./cell { Cell }
import ./diagnosis { Diagnosis, has_errors, is_approved }
import ./grid { Grid }
import ./sample_size { can_test }
import ./shift { Shift }
import ./survey { Influence, Survey }
import ./tiler { Tiler }
import ./wrapping { own_reach }

// Evidence of a cause. An operation can show several.
pub type Sign =
  // The tiler's border doesn't cover this one, which is needed.
  | narrow_border(Border)
  // The tiler's border covers the reach but has errors, and it isn't whole blocks.
  | splits_blocks
  // Diagonal neighbors are needed, and the tiler doesn't borrow from them.
  | missing_corners
  // The tiler and the operation disagree about what lies beyond the outer edge.
  | wrong_edges
  // Influence leaves by one edge and comes in at the opposite one, and the tiler doesn't wrap.
  | wraps_around(Axis)
  | position_dependence(Shift)
  // Influence went farther than any border that the samples can test. This went the farthest
  // along such an axis.
  | global_dependence(Influence)
  // Nothing is recommended or offered. The samples can test the reach, but not this border, which
  // is the whole blocks that cover it.
  | untested_blocks(Border)
  // The tilings needed a wider border than any one cell's influence did, even in whole blocks.
  // Other data may need more.
  | hidden_influence
  // There are errors, and none of the above accounts for them.
  | unexplained

pub Sign is Shown {
  fn text(self) -> Text {
    match self {
      :narrow_border(needed) => "Narrow border: it needs {needed}."
      :splits_blocks =>
        "Split blocks: the border isn't whole blocks, so pieces start or end inside one."
      :missing_corners => "Missing corners: tiles need cells from their diagonal neighbors."
      :wrong_edges => "Wrong edges: the tiler and the operation treat the outer edge differently."
      :wraps_around(axis) =>
        "Wraps around: along {axis.name}, influence crosses to the opposite edge."
      :position_dependence(shift) => {
        period = shift.period.map(cells => " It repeats every {cells} cells.") else ""
        "Position dependence: moving the origin by {shift.distance} along {shift.axis.name} "
          + "changed {shift.changed} in sample {shift.sample}.{period}"
      }
      :global_dependence(far) => {
        "Global dependence: disturbing {far.disturbed} changed {far.changed} in sample {far.sample}. "
          + "If the reach does end, it takes a larger sample to show that."
      }
      :untested_blocks(border) => {
        "Untested blocks: in whole blocks the reach is {border}, and it takes a larger sample to test that."
      }
      :hidden_influence => {
        "Hidden influence: tiles needed more than any one cell's reach, so other data may need more still."
      }
      :unexplained => {
        "Unexplained errors: the result may depend on a piece's size, on many far cells together or on rounding."
      }
    }
  }
}

// Lists the signs in the order that a report gives them. The limit is the widest border that the
// samples can test.
pub fn signs_of<T: Cell>(
  found: Diagnosis<T>,
  trials: [Trial],
  samples: [Grid<T>],
  survey: Survey,
  limit: Border,
) -> List<Sign> {
  // A tiler is never turned down without a word.
  claim is_approved(found.tiler.border, found.recommended(), trials) or not result.is_empty()
  claim result.any(sign => sign is :wraps_around(_)) == not found.needs_wrap.is_empty()

  needed = found.cure?.tiler.border else own_reach(survey, limit)
  var signs = List<Sign>()
  if is_narrow(found.tiler.border, needed, limit) { signs.push(:narrow_border(needed)) }
  if splits_blocks(found, trials) { signs.push(:splits_blocks) }
  if misses_corners(found, survey) { signs.push(:missing_corners) }
  if has_wrong_edges(found, trials, needed) { signs.push(:wrong_edges) }
  for axis in found.needs_wrap { signs.push(:wraps_around(axis)) }
  for shift in found.shifts { signs.push(:position_dependence(shift)) }
  if global_influence(survey, needed, limit) is some(far) { signs.push(:global_dependence(far)) }
  if untested_blocks(found, samples) is some(border) { signs.push(:untested_blocks(border)) }
  if is_unexplained(found, trials, signs) { signs.push(:unexplained) }
  if has_hidden_influence(found) { signs.push(:hidden_influence) }
  signs
}

// A need that's past the limit is global, so it isn't the border's fault.
fn is_narrow(border: Border, needed: Border, limit: Border) -> Bool {
  limit.covers(needed) and not border.covers(needed)
}

fn splits_blocks<T: Cell>(found: Diagnosis<T>, trials: [Trial]) -> Bool {
  Tiler { border, block, .. } = found.tiler
  not block.divides(border)
    and border.covers(found.reach)
    and found.recommended() is not none
    and has_errors(trials)
}

fn misses_corners<T: Cell>(found: Diagnosis<T>, survey: Survey) -> Bool {
  // What's diagonal for the user's block needn't be for a remedy's.
  needs_corners = found.cure?.tiler.borrows_corners else survey.is_diagonal
  needs_corners and not found.tiler.borrows_corners
}

fn has_wrong_edges<T: Cell>(found: Diagnosis<T>, trials: [Trial], needed: Border) -> Bool {
  if found.cure is some(cure) { return cure.change is :edges }
  not found.needs_wrap.is_empty()
    or (found.tiler.border.covers(needed) and trials.any(shows_only_edge))
}

// Whether a trial with no seams still went wrong, and only at the outer edge.
fn shows_only_edge(trial: Trial) -> Bool {
  is_seamless = trial.tiling.widths.size == 1 and trial.tiling.heights.size == 1
  is_seamless and 0 < trial.errors.count(:outer_edge) == trial.errors.wrong_count()
}

// The influence that went the farthest along an axis where the need is past the limit.
fn global_influence(survey: Survey, needed: Border, limit: Border) -> Influence? {
  too_far = Axis.all
    .filter(axis => not limit.covers_along(axis, needed))
    .filter_map(axis => survey.farthest_along(axis))
  too_far.max_by(influence => influence.distance())
}

// The reach in whole blocks, if nothing passed and the samples can test the reach but not those.
fn untested_blocks<T: Cell>(found: Diagnosis<T>, samples: [Grid<T>]) -> Border? {
  Diagnosis { tiler, reach, cure, .. } = found
  in_blocks = tiler.block.round_up(reach)
  lacks_room = can_test(samples, Tiler { ..tiler, border: reach })
    and not can_test(samples, Tiler { ..tiler, border: in_blocks })
  if cure is none and lacks_room { in_blocks } else { none }
}

fn is_unexplained<T: Cell>(found: Diagnosis<T>, trials: [Trial], signs: [Sign]) -> Bool {
  // A narrow border isn't the whole story unless some border is known to work.
  is_explained = signs.any(sign => found.cure is not none or sign is not :narrow_border(_))
  not is_explained and not is_approved(found.tiler.border, found.recommended(), trials)
}

fn has_hidden_influence<T: Cell>(found: Diagnosis<T>) -> Bool {
  found.recommended() is some(border) and not found.tiler.block.round_up(found.reach).covers(border)
}
