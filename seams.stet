// Compares a grid operation run whole with the same operation run in tiles. It measures the border
// that the tiles need, and says why they differ if they do.

pub module

import ./src/bench as benches
import ./src/block as blocks
import ./src/border as borders
import ./src/cell
import ./src/diagnosis
import ./src/error_map
import ./src/grid as grids
import ./src/made_up
import ./src/options as settings
import ./src/problem
import ./src/promises
import ./src/report as reports
import ./src/sample_size
import ./src/setup as setups
import ./src/shift
import ./src/signs
import ./src/survey as surveys
import ./src/tiler as tilers
import ./src/tiling as tilings
import ./src/zoning

// What you supply.
pub trait Cell = cell.Cell
pub type Grid<T: Copy + Owned> = grids.Grid<T>
pub type Length = grids.Length
pub type Border = borders.Border
pub type Block = blocks.Block
pub type TileSize = tilings.TileSize
pub type Edge<T: Copy + Owned> = tilers.Edge<T>
pub type Tiler<T: Copy + Owned> = tilers.Tiler<T>
pub type Options<T: Copy + Owned> = settings.Options<T>
pub type Tolerance = cell.Tolerance

// What you get back.
pub type Place = tilers.Place
pub type Report<T: Copy + Owned> = reports.Report<T>
pub type Trial = benches.Trial
pub type ErrorMap = error_map.ErrorMap
pub type Zone = zoning.Zone
pub type Sign = signs.Sign
pub type Influence = surveys.Influence
pub type Shift = shift.Shift
pub type Problem = problem.Problem

// Geometry.
pub type Point = grids.Point
pub type Axis = borders.Axis
pub type Side = borders.Side
pub type Span = tilings.Span
pub type Tile = tilings.Tile
pub type Tiling = tilings.Tiling

// Tests whether an operation gives the same results in tiles as it does on each whole sample.
//
// The operation is given a piece of a grid and where that lies, and returns a grid of the same
// size. If it fails, so does this. It's also run on a made-up sample for each size of sample that
// has a blank edge, unless the options turn that off.
pub fn examine<T: Cell, U: Cell, E>(
  samples: [Grid<T>],
  tiler: Tiler<T>,
  operation: fn(Grid<T>, Place) -> Grid<U> fails E,
  options: Options<T> = Options {},
) -> Report<T> fails Problem | E {
  // No border is judged unless the samples can test it.
  claim if succeeds {
    sample_size.can_test_spec(samples, tiler)
      and every sample in samples { tiler.smallest_tile.fits_in(sample.width, sample.height) }
  }

  // src/promises.stet spells out each of these.
  spec tried = made_up.with_made_up(samples, options)

  claim if succeeds { promises.has_right_samples(result, samples, tried, options) }
  claim if succeeds {
    promises.has_right_reach(result, tried, tiler, options, operation)
  }

  claim if succeeds {
    promises.has_right_recommendation(result, tried, tiler, options, operation)
  }

  claim if succeeds {
    promises.has_right_remedy(result, tried, tiler, options, operation)
  }

  claim if succeeds {
    promises.has_right_verdict(result, tried, tiler, options, operation)
  }

  claim if succeeds {
    promises.has_right_trials(result, tried, tiler, options, operation)
  }

  claim if succeeds {
    promises.has_right_zones(result, tried, tiler, options, operation)
  }

  claim if succeeds {
    promises.blames_edge_fairly(result, tried, tiler, options, operation)
  }

  sample_size.check_samples(samples, tiler)
  extended = made_up.with_made_up(samples, options)
  setup = setups.set_up(extended, options, tiler, tiler.block, operation)
  found = diagnosis.diagnose(extended, options, setup, tiler, operation)
  basis = found.zone_basis(setup.survey, setup.limit)
  trials = setup.bench.trials(tiler, basis, operation)
  report = Report {
    tiler,
    reach: found.reach,
    needs_corners: setup.survey.is_diagonal,
    recommended: found.recommended(),
    remedy: found.remedy(),
    signs: signs.signs_of(found, trials, samples, setup.survey, setup.limit),
    made_up: extended.made_up(),
    trials,
  }

  // What holds for the bench and the diagnosis holds for the samples and the report.
  proof benches.bench_stands_for_samples(setup.bench, extended.all, options, tiler, operation)
  proof benches.zones_stand_for_samples(
    setup.bench, extended.all, options, tiler, basis, report.trials, operation,
  )
  prove basis == promises.zone_basis_spec(report, tiler, setup.survey, setup.limit)
  report
}

// Runs the operation on each tile with its border, and joins the interiors of the results. Use it
// to look at one trial's result, or to try a tiling of your own, which has to cut between blocks
// and have no tile under the smallest.
pub fn run_tiled<T: Copy + Owned, U: Copy + Owned, E>(
  grid: Grid<T>,
  tiling: Tiling,
  tiler: Tiler<T>,
  operation: fn(Grid<T>, Place) -> Grid<U> fails E,
) -> Grid<U> fails Problem | E {
  claim if succeeds {
    identical(result, tilers.run_tiled(grid, tiling, tiler, operation))
  }

  tilers.run_tiled(grid, tiling, tiler, operation)
}
