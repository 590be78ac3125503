// What `examine` promises about its report. These are specs, so they're proved and never run. In
// each, `tiler` is the user's.
import ./bench {
  has_every_tiling, is_edge_at_fault, is_true_trial, is_zoned_by, passes_block_by_block,
  passes_every_tiling, prepare,
}
import ./border { Border }
import ./cell { Cell }
import ./grid { Grid }
import ./made_up { Samples, is_one_for_each_size }
import ./options { Options }
import ./probe { has_probed_all, probe }
import ./report { Report }
import ./sample_size { can_test_spec, widest_testable }
import ./search { is_narrowed_by_blocks, is_within_search }
import ./survey { Survey, is_met }
import ./tiler { Place, Tiler }
import ./vouching { is_vouched_for_spec }
import ./zoning { ZoneBasis, zoning_reach }

// The user's samples are all tried, and then one that's made up for each size with a blank edge.
pub spec fn has_right_samples<T: Cell>(
  report: Report<T>,
  given: [Grid<T>],
  tried: Samples<T>,
  options: Options<T>,
) -> Bool {
  identical(tried.given(), given)
    and identical(tried.all[..given.size], given)
    and identical(tried.all[given.size..], report.made_up[..])
    and is_one_for_each_size(report.made_up, given, options)
}

// The reach takes in what every disturbance changed.
pub spec fn has_right_reach<T: Cell, U: Cell, E>(
  report: Report<T>,
  samples: Samples<T>,
  tiler: Tiler<T>,
  options: Options<T>,
  operation: fn(Grid<T>, Place) -> Grid<U> fails E,
) -> Bool {
  probe(samples, options, tiler.block, tiler.block, operation) returns seen
    and has_probed_all(seen, samples, options, tiler.block, operation)
    and report.reach == seen.reach_for(tiler)
    and report.needs_corners == seen.is_diagonal
}

// A recommended border is whole blocks, except where a right tiler's own border is kept.
pub spec fn has_right_recommendation<T: Cell, U: Cell, E>(
  report: Report<T>,
  samples: Samples<T>,
  tiler: Tiler<T>,
  options: Options<T>,
  operation: fn(Grid<T>, Place) -> Grid<U> fails E,
) -> Bool {
  border = report.recommended else return true
  border.covers(report.reach)
    and is_fit_to_offer(Tiler { ..tiler, border }, samples, tiler, options, operation)
    and (tiler.block.divides(border)
      or (report.is_enough() and is_narrowed_by_blocks(border, tiler.border, tiler.block)))
}

// A remedy is offered only if no border is recommended, and its border is whole blocks of its own.
pub spec fn has_right_remedy<T: Cell, U: Cell, E>(
  report: Report<T>,
  samples: Samples<T>,
  tiler: Tiler<T>,
  options: Options<T>,
  operation: fn(Grid<T>, Place) -> Grid<U> fails E,
) -> Bool {
  remedy = report.remedy else return true
  report.recommended is none
    and is_fit_to_offer(remedy, samples, tiler, options, operation)
    and remedy.block.divides(remedy.border)
}

// Whether `found` keeps every rule for a tiler that's recommended or offered in place of the
// user's. It goes by its own block.
pub spec fn is_fit_to_offer<T: Cell, U: Cell, E>(
  found: Tiler<T>,
  samples: Samples<T>,
  tiler: Tiler<T>,
  options: Options<T>,
  operation: fn(Grid<T>, Place) -> Grid<U> fails E,
) -> Bool {
  found.smallest_tile == tiler.smallest_tile
    // It takes in what every disturbance changed.
    and probe(samples, options, found.block, tiler.block, operation) returns seen
    and has_probed_all(seen, samples, options, tiler.block, operation)
    and is_met(seen, found)
    // It isn't far wider than both the user's own border and the reach.
    and is_within_search(seen, tiler.border, found)
    // The samples can test it, and it isn't there just for those that are too small to.
    and can_test_spec(samples.given(), found)
    and prepare(samples.all, options, operation, found.block, found.smallest_tile) returns tests
    and is_vouched_for_spec(samples.given(), tests, seen, found, operation)
    // It has matched the whole result in every cell of every tiling. Without corners, it has also
    // matched block by block, in the finest tiles that it allows.
    and passes_every_tiling(samples.all, options, found, operation)
    and (found.borrows_corners
      or passes_block_by_block(samples.all, options.tolerance, found, operation))
}

// A tiler is approved only if it borrows all that was seen to be needed, and passes every tiling.
// Such a tiler is turned down only if it has no corners and fails block by block, with its own
// border. One that's turned down always gets a sign.
pub spec fn has_right_verdict<T: Cell, U: Cell, E>(
  report: Report<T>,
  samples: Samples<T>,
  tiler: Tiler<T>,
  options: Options<T>,
  operation: fn(Grid<T>, Place) -> Grid<U> fails E,
) -> Bool {
  is_right = tiler.border.covers(report.reach)
    and (tiler.borrows_corners or not report.needs_corners)
    and passes_every_tiling(samples.all, options, tiler, operation)
  if report.is_enough() { return is_right }

  spares_corners = passes_block_by_block(samples.all, options.tolerance, tiler, operation)
  not (is_right and (tiler.borrows_corners or spares_corners)) and not report.signs.is_empty()
}

// Every tiling is reported, with a map of just the cells that it got wrong.
pub spec fn has_right_trials<T: Cell, U: Cell, E>(
  report: Report<T>,
  samples: Samples<T>,
  tiler: Tiler<T>,
  options: Options<T>,
  operation: fn(Grid<T>, Place) -> Grid<U> fails E,
) -> Bool {
  has_every_tiling(report.trials, samples.all, options, tiler.block, tiler.smallest_tile)
    and every trial in report.trials {
      is_true_trial(trial, samples.all, tiler, options.tolerance, operation)
    }
}

// Each wrong cell is in the right zone.
pub spec fn has_right_zones<T: Cell, U: Cell, E>(
  report: Report<T>,
  samples: Samples<T>,
  tiler: Tiler<T>,
  options: Options<T>,
  operation: fn(Grid<T>, Place) -> Grid<U> fails E,
) -> Bool {
  probe(samples, options, tiler.block, tiler.block, operation) returns seen
    and every trial in report.trials {
      basis = zone_basis_spec(report, tiler, seen, widest_testable(samples.given(), tiler.block))
      samples.all.get(trial.sample) is some(sample)
        and is_zoned_by(trial, sample, tiler, basis, options.tolerance, operation)
    }
}

// Zones go by the border that passed with the user's block, or else by what was seen.
pub spec fn zone_basis_spec<T: Cell>(
  report: Report<T>,
  tiler: Tiler<T>,
  seen: Survey,
  limit: Border,
) -> ZoneBasis {
  same_block = if report.remedy?.block == tiler.block { report.remedy } else { none }
  passed = report.recommended else same_block?.border
  ZoneBasis {
    reach: passed else zoning_reach(seen, tiler.border, limit),
    is_wrapping: anything_wraps(report, tiler),
    needs_wider_border: passed is some(border) and not tiler.border.covers(border),
  }
}

// Unless something wraps, nobody is sent to look at the outer edge for what the cuts did.
pub spec fn blames_edge_fairly<T: Cell, U: Cell, E>(
  report: Report<T>,
  samples: Samples<T>,
  tiler: Tiler<T>,
  options: Options<T>,
  operation: fn(Grid<T>, Place) -> Grid<U> fails E,
) -> Bool {
  anything_wraps(report, tiler) or every trial in report.trials {
    is_edge_at_fault(trial, samples.all, tiler, options.tolerance, operation)
  }
}

spec fn anything_wraps<T: Cell>(report: Report<T>, tiler: Tiler<T>) -> Bool {
  tiler.x_edges is :wrap
    or tiler.y_edges is :wrap
    or report.signs.any(sign => sign is :wraps_around(_))
}
