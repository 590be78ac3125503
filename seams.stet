// Compares a grid operation run whole with the same operation run in tiles. It measures the border
// that the tiles need, and says why they differ if they do.

pub module

import ./src/bench as benches
import ./src/block as blocks
import ./src/border as borders
import ./src/cell
import ./src/diagnosis
import ./src/error_map
import ./src/grid as grids
import ./src/made_up
import ./src/options as settings
import ./src/probe
import ./src/problem
import ./src/report as reports
import ./src/sample_size
import ./src/search
import ./src/setup as setups
import ./src/shift
import ./src/signs
import ./src/survey as surveys
import ./src/tiler as tilers
import ./src/tiling as tilings
import ./src/vouching
import ./src/zoning

// What you supply.
pub trait Cell = cell.Cell
pub type Grid<T: Copy + Owned> = grids.Grid<T>
pub type Length = grids.Length
pub type Border = borders.Border
pub type Block = blocks.Block
pub type TileSize = tilings.TileSize
pub type Edge<T: Copy + Owned> = tilers.Edge<T>
pub type Tiler<T: Copy + Owned> = tilers.Tiler<T>
pub type Options<T: Copy + Owned> = settings.Options<T>
pub type Tolerance = cell.Tolerance

// What you get back.
pub type Place = tilers.Place
pub type Report<T: Copy + Owned> = reports.Report<T>
pub type Trial = benches.Trial
pub type ErrorMap = error_map.ErrorMap
pub type Zone = zoning.Zone
pub type Sign = signs.Sign
pub type Influence = surveys.Influence
pub type Shift = shift.Shift
pub type Problem = problem.Problem

// Geometry.
pub type Point = grids.Point
pub type Axis = borders.Axis
pub type Side = borders.Side
pub type Span = tilings.Span
pub type Tile = tilings.Tile
pub type Tiling = tilings.Tiling

// Tests whether an operation gives the same results in tiles as it does on each whole sample.
//
// The operation is given a piece of a grid and where that lies, and returns a grid of the same
// size. If it fails, so does this. It's also run on a made-up sample for each size of sample that
// has a blank edge, unless the options turn that off.
pub fn examine<T: Cell, U: Cell, E>(
  samples: [Grid<T>],
  tiler: Tiler<T>,
  operation: fn(Grid<T>, Place) -> Grid<U> fails E,
  options: Options<T> = Options {},
) -> Report<T> fails Problem | E {
  claim if succeeds {
    every sample in samples { tiler.smallest_tile.fits_in(sample.width, sample.height) }
  }

  // No border is judged, recommended or offered as a remedy unless the samples can test it.
  claim if succeeds { sample_size.can_test_spec(samples, tiler) }

  claim if succeeds and result.recommended is some(border) {
    border.covers(result.reach) and sample_size.can_test_spec(samples, Tiler { ..tiler, border })
  }

  claim if succeeds and result.remedy is some(other) {
    result.recommended is none and sample_size.can_test_spec(samples, other)
  }

  // It's whole blocks, except where a right tiler's own border is kept.
  claim if succeeds and result.recommended is some(border) {
    tiler.block.divides(border)
      or (result.is_enough() and search.is_narrowed_by_blocks(border, tiler.border, tiler.block))
  }

  claim if succeeds and result.remedy is some(other) { other.block.divides(other.border) }
  claim if succeeds and result.remedy is some(other) { other.smallest_tile == tiler.smallest_tile }

  // The user's samples are all tried, and then one that's made up for each size with a blank edge.
  spec tried = made_up.with_made_up(samples, options)

  claim if succeeds {
    identical(tried.all[..samples.size], samples)
      and identical(tried.all[samples.size..], result.made_up[..])
      and made_up.is_one_for_each_size(result.made_up, samples, options)
  }

  // The reach takes in what every disturbance changed, and so do the recommendation and the remedy.
  claim if succeeds {
    probe.probe(tried, options, tiler.block, tiler.block, operation) returns seen
      and probe.has_probed_all(seen, tried, options, tiler.block, operation)
      and result.reach == seen.reach_for(tiler)
      and result.needs_corners == seen.is_diagonal
      and (if result.recommended is some(border) {
        surveys.is_met(seen, Tiler { ..tiler, border })
      })
      and (if result.remedy is some(other) and other.block == tiler.block {
        surveys.is_met(seen, other)
      })
  }

  // A remedy with another block goes by the reach from its own blocks' edges.
  claim if succeeds and result.remedy is some(other) and other.block != tiler.block {
    probe.probe(tried, options, other.block, tiler.block, operation) returns seen
      and probe.has_probed_all(seen, tried, options, tiler.block, operation)
      and surveys.is_met(seen, other)
      and search.is_within_search(seen, tiler.border, other)
      and benches.prepare(
        tried.all, options, operation, other.block, other.smallest_tile,
      ) returns tests
      and vouching.is_vouched_for_spec(samples, tests, seen, other, operation)
  }

  // No border is recommended or offered if only samples that are too small to test it need it.
  claim if succeeds {
    seen = probe.probe(tried, options, tiler.block, tiler.block, operation)
    tests = benches.prepare(tried.all, options, operation, tiler.block, tiler.smallest_tile)
    (if result.recommended is some(border) {
      vouching.is_vouched_for_spec(samples, tests, seen, Tiler { ..tiler, border }, operation)
    })
      and (if result.remedy is some(other) and other.block == tiler.block {
        vouching.is_vouched_for_spec(samples, tests, seen, other, operation)
      })
  }

  // Nor is one that's far wider than both the user's own and the reach.
  claim if succeeds {
    seen = probe.probe(tried, options, tiler.block, tiler.block, operation)
    (if result.recommended is some(border) {
      search.is_within_search(seen, tiler.border, Tiler { ..tiler, border })
    })
      and (if result.remedy is some(other) and other.block == tiler.block {
        search.is_within_search(seen, tiler.border, other)
      })
  }

  // A tiler is never approved if some influence was seen to come from beyond what it borrows.
  claim if succeeds and result.is_enough() {
    tiler.border.covers(result.reach) and (tiler.borrows_corners or not result.needs_corners)
  }

  claim if succeeds { result.is_enough() or not result.signs.is_empty() }

  // Whatever is recommended or approved has matched the whole result in every cell of every tiling.
  claim if succeeds and result.recommended is some(border) {
    benches.passes_every_tiling(tried.all, options, Tiler { ..tiler, border }, operation)
  }

  claim if succeeds and result.remedy is some(other) {
    benches.passes_every_tiling(tried.all, options, other, operation)
  }

  // Without corners, it has also matched block by block, in the finest tiles that it allows.
  claim if succeeds and not tiler.borrows_corners and result.recommended is some(border) {
    benches.passes_block_by_block(
      tried.all,
      options.tolerance,
      Tiler { ..tiler, border },
      operation,
    )
  }

  claim if succeeds and result.remedy is some(other) and not other.borrows_corners {
    benches.passes_block_by_block(tried.all, options.tolerance, other, operation)
  }

  // The verdict is exact, except that a tiler without corners can also fail block by block, with
  // its own border.
  claim if succeeds {
    is_right = tiler.border.covers(result.reach)
      and (tiler.borrows_corners or not result.needs_corners)
      and benches.passes_every_tiling(tried.all, options, tiler, operation)
    spares_corners = benches.passes_block_by_block(tried.all, options.tolerance, tiler, operation)
    if result.is_enough() {
      is_right
    } else {
      not (is_right and (tiler.borrows_corners or spares_corners))
    }
  }

  // Every tiling is reported, with a map of just the cells that it got wrong.
  claim if succeeds {
    benches.has_every_tiling(result.trials, tried.all, options, tiler.block, tiler.smallest_tile)
  }

  claim if succeeds {
    every trial in result.trials {
      benches.is_true_trial(trial, tried.all, tiler, options.tolerance, operation)
    }
  }

  spec wraps = tiler.x_edges is :wrap
    or tiler.y_edges is :wrap
    or result.signs.any(sign => sign is :wraps_around(_))

  // Each wrong cell is in the right zone, going by the border that passed with this block, or else
  // by what was seen.
  claim if succeeds {
    seen = probe.probe(tried, options, tiler.block, tiler.block, operation)
    same_block = if result.remedy?.block == tiler.block { result.remedy } else { none }
    looks = result.recommended
      else same_block?.border
      else zoning.zoning_reach(
        seen,
        tiler.border,
        sample_size.widest_testable(samples, tiler.block),
      )
    is_narrow = (result.recommended else same_block?.border) is some(border)
      and not tiler.border.covers(border)
    basis = zoning.ZoneBasis { reach: looks, is_wrapping: wraps, needs_wider_border: is_narrow }
    every trial in result.trials {
      benches.is_zoned_by(
        trial,
        tried.all[trial.sample],
        tiler,
        basis,
        options.tolerance,
        operation,
      )
    }
  }

  // Unless something wraps, nobody is sent to look at the outer edge for what the cuts did.
  claim if succeeds and not wraps {
    every trial in result.trials {
      benches.is_edge_at_fault(trial, tried.all, tiler, options.tolerance, operation)
    }
  }

  sample_size.check_samples(samples, tiler)
  extended = made_up.with_made_up(samples, options)
  setup = setups.set_up(extended, options, tiler, tiler.block, operation)
  found = diagnosis.diagnose(extended, options, setup, tiler, operation)
  trials = setup.bench.trials(tiler, found.zone_basis(setup.survey, setup.limit), operation)
  proof benches.bench_stands_for_samples(setup.bench, extended.all, options, tiler, operation)

  Report {
    tiler,
    reach: found.reach,
    needs_corners: setup.survey.is_diagonal,
    recommended: found.recommended(),
    remedy: found.remedy(),
    signs: signs.signs_of(found, trials, samples, setup.survey, setup.limit),
    made_up: extended.made_up(),
    trials,
  }
}

// Runs the operation on each tile with its border, and joins the interiors of the results. Use it
// to look at one trial's result, or to try a tiling of your own, which has to cut between blocks
// and have no tile under the smallest.
pub fn run_tiled<T: Copy + Owned, U: Copy + Owned, E>(
  grid: Grid<T>,
  tiling: Tiling,
  tiler: Tiler<T>,
  operation: fn(Grid<T>, Place) -> Grid<U> fails E,
) -> Grid<U> fails Problem | E {
  claim if succeeds {
    identical(result, tilers.run_tiled(grid, tiling, tiler, operation))
  }

  tilers.run_tiled(grid, tiling, tiler, operation)
}
