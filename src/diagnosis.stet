// Works out why a tiler isn't right.
import ./bench {
  Bench, Trial, bench_stands_for_samples, blocks_stand_for_samples, passes_block_by_block,
  passes_every_tiling, prepare,
}
import ./block { Block }
import ./border { Axis, Border }
import ./cell { Cell, Tolerance }
import ./error_map { Zone }
import ./grid { Grid }
import ./made_up { Samples }
import ./options { Options }
import ./probe { has_probed_all, probe }
import ./problem { Problem }
import ./report { Report }
import ./sample_size { can_test, can_test_spec, widest_testable }
import ./search { find_whole_border, is_within_search }
import ./shift { Shift, find_shift }
import ./survey { Influence, Survey, is_met }
import ./tiler { Edge, Place, Tiler }
import ./tiling { TileSize }
import ./vouching { is_vouched_for, is_vouched_for_spec }

// Evidence of a cause. An operation can show several.
pub type Sign =
  // The tiler's border doesn't cover this one, which is needed.
  | narrow_border(Border)
  // The tiler's border covers the reach but has errors, and it isn't whole blocks.
  | splits_blocks
  // Diagonal neighbors are needed, and the tiler doesn't borrow from them.
  | missing_corners
  // The tiler and the operation disagree about what lies beyond the outer edge.
  | wrong_edges
  // Influence leaves by one edge and comes in at the opposite one, and the tiler doesn't wrap.
  | wraps_around(Axis)
  | position_dependence(Shift)
  // Influence went farther than any border that the samples can test. This went the farthest
  // along such an axis.
  | global_dependence(Influence)
  // Nothing is recommended or offered. The samples can test the reach, but not this border, which
  // is the whole blocks that cover it.
  | untested_blocks(Border)
  // The tilings needed a wider border than any one cell's influence did, even in whole blocks.
  // Other data may need more.
  | hidden_influence
  // There are errors, and none of the above accounts for them.
  | unexplained

pub Sign is Shown {
  fn text(self) -> Text {
    match self {
      :narrow_border(needed) => "Narrow border: it needs {needed}."
      :splits_blocks =>
        "Split blocks: the border isn't whole blocks, so pieces start or end inside one."
      :missing_corners => "Missing corners: tiles need cells from their diagonal neighbors."
      :wrong_edges => "Wrong edges: the tiler and the operation treat the outer edge differently."
      :wraps_around(axis) =>
        "Wraps around: along {axis.name}, influence crosses to the opposite edge."
      :position_dependence(shift) => {
        period = shift.period.map(cells => " It repeats every {cells} cells.") else ""
        "Position dependence: moving the origin by {shift.distance} along {shift.axis.name} "
          + "changed {shift.changed} in sample {shift.sample}.{period}"
      }
      :global_dependence(far) => {
        "Global dependence: disturbing {far.disturbed} changed {far.changed} in sample {far.sample}. "
          + "If the reach does end, it takes a larger sample to show that."
      }
      :untested_blocks(border) => {
        "Untested blocks: in whole blocks the reach is {border}, and it takes a larger sample to test that."
      }
      :hidden_influence => {
        "Hidden influence: tiles needed more than any one cell's reach, so other data may need more still."
      }
      :unexplained => {
        "Unexplained errors: the result may depend on a piece's size, on many far cells together or on rounding."
      }
    }
  }
}

// A tiler that passed every tiling, where no border would do for the user's.
pub data Remedy<T: Copy + Owned> { tiler: Tiler<T>, changes_edges: Bool }

// Tries borrowing corners, and other ways to handle the edges, starting with the smallest change.
pub fn find_remedy<T: Cell, U: Cell, E>(
  bench: Bench<T, U>,
  survey: Survey,
  tiler: Tiler<T>,
  limit: Border,
  operation: fn(Grid<T>, Place) -> Grid<U> fails E,
) -> Remedy<T>? fails Problem | E {
  claim if succeeds and result is some(remedy) {
    is_met(survey, remedy.tiler)
      and limit.covers(remedy.tiler.border)
      and is_within_search(survey, tiler.border, remedy.tiler)
      and remedy.tiler.block == tiler.block
      and remedy.tiler.smallest_tile == tiler.smallest_tile
      and tiler.block.divides(remedy.tiler.border)
      and bench.passes_strictly(remedy.tiler, operation)
  }

  for candidate in alternatives(survey, tiler, limit) {
    passed = find_whole_border(bench, survey, candidate.tiler, limit, operation) else continue
    return Remedy { ..candidate, tiler: Tiler { ..candidate.tiler, border: passed.border } }
  }

  none
}

// Tries the periods of position dependence as the block, with the tiler's own edges and corners and
// then with the others.
pub fn find_block_remedy<T: Cell, U: Cell, E>(
  samples: Samples<T>,
  options: Options<T>,
  tiler: Tiler<T>,
  shifts: [Shift],
  operation: fn(Grid<T>, Place) -> Grid<U> fails E,
) -> Remedy<T>? fails Problem | E {
  // It meets every rule for a remedy, going by its own block.
  claim if succeeds and result is some(remedy) {
    other = remedy.tiler
    other.block != tiler.block
      and other.smallest_tile == tiler.smallest_tile
      and other.block.divides(other.border)
      and can_test_spec(samples.given(), other)
      and probe(samples, options, other.block, tiler.block, operation) returns seen
      and has_probed_all(seen, samples, options, tiler.block, operation)
      and is_met(seen, other)
      and is_within_search(seen, tiler.border, other)
      and prepare(samples.all, options, operation, other.block, other.smallest_tile) returns tests
      and is_vouched_for_spec(samples.given(), tests, seen, other, operation)
      and passes_every_tiling(samples.all, options, other, operation)
      and (other.borrows_corners
        or passes_block_by_block(samples.all, options.tolerance, other, operation))
  }

  block = try block_of_periods(shifts, tiler.block)
  if block == tiler.block
      or not can_test(samples.given(), Tiler { ..tiler, border: Border {}, block }) {
    return none
  }

  survey = probe(samples, options, block, tiler.block, operation)
  bench = prepare(samples.all, options, operation, block, tiler.smallest_tile)
  limit = widest_testable(samples.given(), block)
  own = Remedy { tiler: Tiler { ..tiler, block }, changes_edges: false }
  for candidate in [own] + alternatives(survey, own.tiler, limit) {
    passed = find_whole_border(bench, survey, candidate.tiler, limit, operation) else continue
    found = Tiler { ..candidate.tiler, border: passed.border }
    if can_test(samples.given(), found)
        and is_vouched_for(samples.given(), bench, survey, found, operation) {
      proof bench_stands_for_samples(bench, samples.all, options, found, operation)
      proof blocks_stand_for_samples(bench, samples.all, options, found, operation)
      return Remedy { ..candidate, tiler: found }
    }
  }

  none
}

// The block with each shift's period on that axis, or none if a shift has no period.
fn block_of_periods(shifts: [Shift], own: Block) -> Block? {
  var block = own
  for shift in shifts {
    period = try shift.period
    match shift.axis {
      :x => block.width = period
      :y => block.height = period
    }
  }

  block
}

fn alternatives<T: Cell>(survey: Survey, tiler: Tiler<T>, limit: Border) -> List<Remedy<T>> {
  claim every other in result {
    other.tiler.border == tiler.border
      and other.tiler.block == tiler.block
      and other.tiler.smallest_tile == tiler.smallest_tile
  }

  var others = List<Remedy<T>>()
  if not tiler.borrows_corners {
    others.push(Remedy { tiler: Tiler { ..tiler, borrows_corners: true }, changes_edges: false })
  }

  (wraps_x, wraps_y) = (may_wrap(survey, :x, limit), may_wrap(survey, :y, limit))
  is_padded =
    (tiler.x_edges is not :clip and not wraps_x) or (tiler.y_edges is not :clip and not wraps_y)
  edges: List<Edge<T>> = if is_padded {
    [:nearest, :reflect, :mirror, :clip]
  } else if wraps_x or wraps_y {
    [:clip]
  } else {
    []
  }

  for edge in edges {
    x_edges = other_edge(tiler.x_edges, edge, wraps_x)
    y_edges = other_edge(tiler.y_edges, edge, wraps_y)
    others.push(Remedy { tiler: Tiler { ..tiler, x_edges, y_edges }, changes_edges: true })
    if not tiler.borrows_corners {
      others.push(Remedy {
        tiler: Tiler { ..tiler, x_edges, y_edges, borrows_corners: true },
        changes_edges: true,
      })
    }
  }

  others
}

// Padding can't do better than the real edge, so an axis that's clipped stays so unless it wraps.
fn other_edge<T: Cell>(current: Edge<T>, other: Edge<T>, is_wrapped: Bool) -> Edge<T> {
  if is_wrapped { :wrap } else if current is :clip { :clip } else { other }
}

// Whether influence is far if it's measured across the grid, but near if it's measured around.
fn may_wrap(survey: Survey, axis: Axis, limit: Border) -> Bool {
  not limit.covers_along(axis, survey.straight) and limit.covers_along(axis, survey.around())
}

// Whether that's clear even if no tiler that wraps has passed. No influence goes more than halfway
// around, so one that comes close to that, as a flip's does, is more likely to be global.
fn wraps(survey: Survey, axis: Axis, limit: Border) -> Bool {
  may_wrap(survey, axis, limit)
    and 2 * survey.around().widest_along(axis) <= limit.widest_along(axis)
}

// The reach as the operation sees it, whatever the tiler does at the edges.
fn own_reach(survey: Survey, limit: Border) -> Border {
  survey.reach(wraps(survey, :x, limit), wraps(survey, :y, limit))
}

// The reach that sorts errors into zones when no border passes. Under a global influence every cell
// would be near everything, so there only the cells right beside a seam count as near it.
pub fn zoning_reach(survey: Survey, border: Border, limit: Border) -> Border {
  reach = own_reach(survey, limit)
  Border.by_side(side => {
    if reach.width(side) <= limit.width(side) { reach.width(side) } else { border.width(side) + 1 }
  })
}

// The axes where influence wraps and the tiler doesn't, going by the remedy if there is one.
pub fn unmatched_wraps<T: Cell>(
  tiler: Tiler<T>,
  survey: Survey,
  remedy: Remedy<T>?,
  limit: Border,
) -> List<Axis> {
  Axis.all.filter(axis => {
    does_wrap = if remedy is some(found) {
      found.tiler.wraps(axis)
    } else {
      wraps(survey, axis, limit)
    }

    does_wrap and not tiler.wraps(axis)
  })
}

// The zone for a cell that's near only the outer edge, but is right with no seams. If anything
// wraps, the edge is still at fault, since only a single tile has the far side in reach.
pub table cut_zone(is_wrapping: Bool, needs_wider_border: Bool) -> Zone {
  true  | _     => :outer_edge
  false | true  => :seam_at_edge
  false | false => :elsewhere
}

// Looks along each axis where influence is short enough to be told from position.
pub fn find_shifts<T: Cell, U: Cell, E>(
  samples: [Grid<T>],
  survey: Survey,
  limit: Border,
  smallest: TileSize,
  tolerance: Tolerance,
  operation: fn(Grid<T>, Place) -> Grid<U> fails E,
) -> List<Shift> fails Problem | E {
  reach = own_reach(survey, limit)
  Axis.all
    .filter(axis => limit.covers_along(axis, reach))
    .filter_map(
      axis => find_shift(samples, axis, reach, tolerance, operation, survey.block, smallest)
    )
}

// Reads the signs from a report that has all but those.
pub fn signs_of<T: Cell>(
  samples: [Grid<T>],
  report: Report<T>,
  survey: Survey,
  remedy: Remedy<T>?,
  shifts: [Shift],
  limit: Border,
) -> List<Sign> {
  // A tiler is never turned down without a word.
  claim report.is_enough() or not result.is_empty()
  claim result.any(sign => sign is :wraps_around(_))
    == (report.recommended is none
      and not unmatched_wraps(report.tiler, survey, remedy, limit).is_empty())

  tiler = report.tiler
  reach = own_reach(survey, limit)
  needed = report.recommended else remedy?.tiler.border else reach
  var signs = List<Sign>()

  if limit.covers(needed) and not tiler.border.covers(needed) { signs.push(:narrow_border(needed)) }
  splits_blocks = not tiler.block.divides(tiler.border)
    and tiler.border.covers(report.reach)
    and report.recommended is not none
    and report.worst_trial() is not none
  if splits_blocks { signs.push(:splits_blocks) }

  if report.recommended is none {
    // What's diagonal for the user's block needn't be for a remedy's.
    needs_corners = remedy?.tiler.borrows_corners else survey.is_diagonal
    if needs_corners and not tiler.borrows_corners { signs.push(:missing_corners) }

    wrapped = unmatched_wraps(tiler, survey, remedy, limit)
    has_wrong_edges = match remedy {
      some(found) => found.changes_edges
      none => not wrapped.is_empty()
        or (tiler.border.covers(reach) and report.trials.any(shows_only_edge))
    }

    if has_wrong_edges { signs.push(:wrong_edges) }
    for axis in wrapped { signs.push(:wraps_around(axis)) }
  }

  for shift in shifts { signs.push(:position_dependence(shift)) }
  too_far = Axis.all
    .filter(axis => not limit.covers_along(axis, needed))
    .filter_map(axis => survey.farthest_along(axis))
  if too_far.max_by(influence => influence.distance()) is some(influence) {
    signs.push(:global_dependence(influence))
  }

  has_cure = report.recommended is not none or remedy is not none
  in_blocks = tiler.block.round_up(report.reach)
  lacks_room = can_test(samples, Tiler { ..tiler, border: report.reach })
    and not can_test(samples, Tiler { ..tiler, border: in_blocks })
  if lacks_room and not has_cure { signs.push(:untested_blocks(in_blocks)) }

  // A narrow border isn't the whole story unless some border is known to work.
  is_explained = signs.any(sign => has_cure or sign is not :narrow_border(_))
  if not report.is_enough() and not is_explained { signs.push(:unexplained) }

  if not in_blocks.covers(needed) and report.recommended is not none {
    signs.push(:hidden_influence)
  }

  signs
}

// Whether a trial with no seams still went wrong, and only at the outer edge.
fn shows_only_edge(trial: Trial) -> Bool {
  is_seamless = trial.tiling.widths.size == 1 and trial.tiling.heights.size == 1
  is_seamless and 0 < trial.errors.count(:outer_edge) == trial.errors.wrong_count()
}
