// The samples, their results when they're run whole, and the tilings that they're tried with.
import ./block { Block }
import ./border { Axis, Border }
import ./cell { Cell, Tolerance }
import ./comparison { find_right_uncut, map_tiling, tiling_passes, try_tiling }
import ./error_map { ErrorMap, edge_is_spared, is_edge_wrong_in, is_map_of, is_zoned }
import ./grid { Grid }
import ./options { Options }
import ./problem { Problem }
import ./sample_size { keeps_strips_apart, size_along }
import ./tiler { Place, Tiler, run_tiled, run_whole }
import ./tiling { TileSize, Tiling, has_latest_cuts, has_strips, tilings_to_try }
import ./zoning { ZoneBasis, zoning_for }

// One sample, run in one tiling.
pub data Trial { sample: Size, tiling: Tiling, errors: ErrorMap }

// The tilings that a sample is tried with.
pub fn tilings_for<T: Cell>(
  samples: [Grid<T>],
  index: Size,
  options: Options<T>,
  block: Block,
  smallest: TileSize,
) -> List<Tiling> {
  require index < samples.size

  // So "every tiling" is never too few to put a seam on each side of every block, or as near as
  // the smallest tile allows.
  claim has_strips(result, block, smallest)

  // Nor is the last tile ever thicker in all of them than the user's own can be.
  claim has_latest_cuts(result, block, smallest)

  sample = samples[index]
  tilings_to_try(
    sample.width,
    sample.height,
    options.uneven_tilings,
    options.seed +% index,
    block,
    smallest,
  )
}

// Whether the tiler matches the whole result in every cell of every tiling of every sample.
pub spec fn passes_every_tiling<T: Cell, U: Cell, E>(
  samples: [Grid<T>],
  options: Options<T>,
  tiler: Tiler<T>,
  operation: fn(Grid<T>, Place) -> Grid<U> fails E,
) -> Bool {
  opaque
  every index, sample in samples {
    run_whole(sample, operation) returns whole
      and every tiling in tilings_for(samples, index, options, tiler.block, tiler.smallest_tile) {
        tiling_passes(sample, whole, tiling, tiler, options.tolerance, operation)
      }
  }
}

// Whether the tiler matches the whole result when each sample is cut into the finest tiles.
pub spec fn passes_block_by_block<T: Cell, U: Cell, E>(
  samples: [Grid<T>],
  tolerance: Tolerance,
  tiler: Tiler<T>,
  operation: fn(Grid<T>, Place) -> Grid<U> fails E,
) -> Bool {
  opaque
  every sample in samples {
    blocks = Tiling.finest(sample.width, sample.height, tiler.block, tiler.smallest_tile)
    run_whole(sample, operation) returns whole
      and tiling_passes(sample, whole, blocks, tiler, tolerance, operation)
  }
}

// Whether there's a trial for every tiling of every sample.
pub spec fn has_every_tiling<T: Cell>(
  trials: [Trial],
  samples: [Grid<T>],
  options: Options<T>,
  block: Block,
  smallest: TileSize,
) -> Bool {
  every index in 0..samples.size {
    every tiling in tilings_for(samples, index, options, block, smallest) {
      any trial in trials { trial.sample == index and trial.tiling == tiling }
    }
  }
}

// Whether the trial's map shows just where the tiled result differs from the whole one.
pub spec fn is_true_trial<T: Cell, U: Cell, E>(
  trial: Trial,
  samples: [Grid<T>],
  tiler: Tiler<T>,
  tolerance: Tolerance,
  operation: fn(Grid<T>, Place) -> Grid<U> fails E,
) -> Bool {
  samples.get(trial.sample) is some(sample)
    and run_whole(sample, operation) returns whole
    and run_tiled(sample, trial.tiling, tiler, operation) returns tiled
    and is_map_of(trial.errors, whole, tiled, tolerance)
}

// Whether each of the trial's wrong cells is in the right zone.
pub spec fn is_zoned_by<T: Cell, U: Cell, E>(
  trial: Trial,
  sample: Grid<T>,
  tiler: Tiler<T>,
  basis: ZoneBasis,
  tolerance: Tolerance,
  operation: fn(Grid<T>, Place) -> Grid<U> fails E,
) -> Bool {
  run_whole(sample, operation) returns whole
    and find_right_uncut(sample, whole, tiler, tolerance, operation) returns right_uncut
    and every tile in trial.tiling.tiles() {
      is_zoned(trial.errors, tile, zoning_for(tiler, basis, right_uncut))
    }
}

// Whether each cell that the trial puts at the outer edge alone is wrong with no seams too.
pub spec fn is_edge_at_fault<T: Cell, U: Cell, E>(
  trial: Trial,
  samples: [Grid<T>],
  tiler: Tiler<T>,
  tolerance: Tolerance,
  operation: fn(Grid<T>, Place) -> Grid<U> fails E,
) -> Bool {
  samples.get(trial.sample) is some(sample)
    and run_whole(sample, operation) returns whole
    and run_tiled(sample, Tiling.uncut(sample.width, sample.height), tiler, operation) returns uncut
    and is_edge_wrong_in(trial.errors, whole, uncut, tolerance)
}

// A border that had no errors in any tiling of any sample. A wider border isn't sure to pass just
// because a narrower one does, so the only way to get one of these is to run it.
pub check Passed { pub border: Border }

type Subject<T: Cell, U: Cell> { input: Grid<T>, whole: Grid<U>, tilings: List<Tiling> }
  where whole.width == input.width and whole.height == input.height

pub type Bench<T: Cell, U: Cell> { subjects: List<Subject<T, U>>, tolerance: Tolerance }

// Whether the tiler passes every tiling of every sample.
pub spec fn Bench.passes<T: Cell, U: Cell, E>(
  self,
  tiler: Tiler<T>,
  operation: fn(Grid<T>, Place) -> Grid<U> fails E,
) -> Bool {
  every subject in @subjects {
    every tiling in subject.tilings {
      tiling_passes(subject.input, subject.whole, tiling, tiler, @tolerance, operation)
    }
  }
}

// Whether the tiler passes with each sample cut into the finest tiles.
pub spec fn Bench.passes_blocks<T: Cell, U: Cell, E>(
  self,
  tiler: Tiler<T>,
  operation: fn(Grid<T>, Place) -> Grid<U> fails E,
) -> Bool {
  opaque
  every subject in @subjects {
    blocks =
      Tiling.finest(subject.input.width, subject.input.height, tiler.block, tiler.smallest_tile)
    tiling_passes(subject.input, subject.whole, blocks, tiler, @tolerance, operation)
  }
}

// Whether the tiler passes every tiling, and block by block too if it has no corners.
pub spec fn Bench.passes_strictly<T: Cell, U: Cell, E>(
  self,
  tiler: Tiler<T>,
  operation: fn(Grid<T>, Place) -> Grid<U> fails E,
) -> Bool {
  @passes(tiler, operation) and (tiler.borrows_corners or @passes_blocks(tiler, operation))
}

// Whether it holds these samples, with this operation's results and these options' tilings for
// this block and smallest tile.
pub spec fn Bench.is_for<T: Cell, U: Cell, E>(
  self,
  samples: [Grid<T>],
  options: Options<T>,
  block: Block,
  smallest: TileSize,
  operation: fn(Grid<T>, Place) -> Grid<U> fails E,
) -> Bool {
  identical(@tolerance, options.tolerance)
    and @subjects.size == samples.size
    and every index, subject in @subjects {
      identical(subject.input, samples[index])
        and run_whole(samples[index], operation) returns whole
        and identical(subject.whole, whole)
        and subject.tilings == tilings_for(samples, index, options, block, smallest)
    }
}

pub proof fn bench_stands_for_samples<T: Cell, U: Cell, E>(
  bench: Bench<T, U>,
  samples: [Grid<T>],
  options: Options<T>,
  tiler: Tiler<T>,
  operation: fn(Grid<T>, Place) -> Grid<U> fails E,
) {
  require bench.is_for(samples, options, tiler.block, tiler.smallest_tile, operation)

  claim bench.passes(tiler, operation) == passes_every_tiling(samples, options, tiler, operation)

  unfold passes_every_tiling(samples, options, tiler, operation)
}

pub proof fn blocks_stand_for_samples<T: Cell, U: Cell, E>(
  bench: Bench<T, U>,
  samples: [Grid<T>],
  options: Options<T>,
  tiler: Tiler<T>,
  operation: fn(Grid<T>, Place) -> Grid<U> fails E,
) {
  about bench.is_for(samples, options, tiler.block, tiler.smallest_tile, operation),
    bench.passes_blocks(tiler, operation)

  require bench.is_for(samples, options, tiler.block, tiler.smallest_tile, operation)

  claim bench.passes_blocks(tiler, operation)
    == passes_block_by_block(samples, options.tolerance, tiler, operation)
}

// So a tiler that passes strictly on the bench has passed on the samples themselves.
pub proof fn passing_bench_passes_samples<T: Cell, U: Cell, E>(
  bench: Bench<T, U>,
  samples: [Grid<T>],
  options: Options<T>,
  tiler: Tiler<T>,
  operation: fn(Grid<T>, Place) -> Grid<U> fails E,
) {
  require bench.is_for(samples, options, tiler.block, tiler.smallest_tile, operation)
  require bench.passes_strictly(tiler, operation)

  claim passes_every_tiling(samples, options, tiler, operation)
  claim tiler.borrows_corners or passes_block_by_block(samples, options.tolerance, tiler, operation)

  bench_stands_for_samples(bench, samples, options, tiler, operation)

  // The same goes for the run block by block.
  blocks_stand_for_samples(bench, samples, options, tiler, operation)
}

pub fn prepare<T: Cell, U: Cell, E>(
  samples: [Grid<T>],
  options: Options<T>,
  operation: fn(Grid<T>, Place) -> Grid<U> fails E,
  block: Block = Block {},
  smallest: TileSize = TileSize {},
) -> Bench<T, U> fails Problem | E {
  claim if succeeds { result.is_for(samples, options, block, smallest, operation) }

  var subjects = List<Subject<T, U>>()
  for index, input in samples {
    invariant subjects.size == index
    invariant every i, subject in subjects {
      identical(subject.input, samples[i])
        and run_whole(samples[i], operation) returns whole
        and identical(subject.whole, whole)
        and subject.tilings == tilings_for(samples, i, options, block, smallest)
    }

    tilings = tilings_for(samples, index, options, block, smallest)
    subjects.push(Subject { input, whole: run_whole(input, operation), tilings })
  }

  Bench { subjects, tolerance: options.tolerance }
}

pub spec fn Bench.is_true<T: Cell, U: Cell, E>(
  self,
  trial: Trial,
  tiler: Tiler<T>,
  operation: fn(Grid<T>, Place) -> Grid<U> fails E,
) -> Bool {
  @subjects.get(trial.sample) is some(subject)
    and subject.tilings.has(trial.tiling)
    and run_tiled(subject.input, trial.tiling, tiler, operation) returns tiled
    and is_map_of(trial.errors, subject.whole, tiled, @tolerance)
    and trial.errors.is_clean()
      == tiling_passes(subject.input, subject.whole, trial.tiling, tiler, @tolerance, operation)
}

pub spec fn Bench.is_covered_by(self, trials: [Trial]) -> Bool {
  every index, subject in @subjects {
    every tiling in subject.tilings {
      any trial in trials { trial.sample == index and trial.tiling == tiling }
    }
  }
}

// Whether the trial's zones go by the basis, and by how its sample comes out as one tile.
pub spec fn Bench.has_zoned<T: Cell, U: Cell, E>(
  self,
  trial: Trial,
  tiler: Tiler<T>,
  basis: ZoneBasis,
  operation: fn(Grid<T>, Place) -> Grid<U> fails E,
) -> Bool {
  opaque
  Subject { input, whole, .. } = @subjects.get(trial.sample) else return false
  find_right_uncut(input, whole, tiler, @tolerance, operation) returns right_uncut
    and (every tile in trial.tiling.tiles() {
      is_zoned(trial.errors, tile, zoning_for(tiler, basis, right_uncut))
    })
    and run_tiled(input, Tiling.uncut(input.width, input.height), tiler, operation) returns uncut
    and (basis.is_wrapping or is_edge_wrong_in(trial.errors, whole, uncut, @tolerance))
}

// A trial that's zoned rightly for the bench is zoned rightly for the samples themselves.
pub proof fn zones_stand_for_samples<T: Cell, U: Cell, E>(
  bench: Bench<T, U>,
  samples: [Grid<T>],
  options: Options<T>,
  tiler: Tiler<T>,
  basis: ZoneBasis,
  trials: [Trial],
  operation: fn(Grid<T>, Place) -> Grid<U> fails E,
) {
  require bench.is_for(samples, options, tiler.block, tiler.smallest_tile, operation)
  require every trial in trials { bench.has_zoned(trial, tiler, basis, operation) }

  claim every trial in trials {
    samples.get(trial.sample) is some(sample)
      and is_zoned_by(trial, sample, tiler, basis, options.tolerance, operation)
      and (basis.is_wrapping
        or is_edge_at_fault(trial, samples, tiler, options.tolerance, operation))
  }
}

// Runs every tiling of every sample, and maps its errors.
pub fn Bench.trials<T: Cell, U: Cell, E>(
  self,
  tiler: Tiler<T>,
  basis: ZoneBasis,
  operation: fn(Grid<T>, Place) -> Grid<U> fails E,
) -> List<Trial> fails Problem | E {
  claim if succeeds {
    every trial in result {
      @is_true(trial, tiler, operation) and @has_zoned(trial, tiler, basis, operation)
    }
  }

  claim if succeeds { @is_covered_by(result) }
  claim if succeeds {
    result.all(trial => trial.errors.is_clean()) == @passes(tiler, operation)
  }

  var trials = List<Trial>()
  for sample, subject in @subjects {
    invariant every each in trials { @is_true(each, tiler, operation) }
    invariant every each in trials { @has_zoned(each, tiler, basis, operation) }

    right_uncut = find_right_uncut(subject.input, subject.whole, tiler, @tolerance, operation)
    zoning = zoning_for(tiler, basis, right_uncut)
    for tiling in subject.tilings {
      invariant every each in trials { @is_true(each, tiler, operation) }
      invariant every each in trials { @has_zoned(each, tiler, basis, operation) }

      errors =
        map_tiling(subject.input, subject.whole, tiling, tiler, zoning, @tolerance, operation)
      trial = Trial { sample, tiling, errors }
      prove @is_true(trial, tiler, operation)
      prove @has_zoned(trial, tiler, basis, operation) by {
        if not basis.is_wrapping { edge_is_spared(trial.errors, tiling, zoning) }
        unfold @has_zoned(trial, tiler, basis, operation)
      }

      trials.push(trial)
    }
  }

  trials
}

// Returns none if those same trials have an error. It stops at the first wrong tile, since a search
// tries wide borders that would take long to run in full.
pub fn Bench.attempt<T: Cell, U: Cell, E>(
  self,
  tiler: Tiler<T>,
  operation: fn(Grid<T>, Place) -> Grid<U> fails E,
) -> Passed? fails Problem | E {
  claim if succeeds and result is some(passed) { passed.border == tiler.border }
  claim if succeeds { (result is not none) == @passes(tiler, operation) }

  // The samples take turns, so a blank one's costly strips aren't run before a busy one can fail.
  var turn: Size = 0
  while @subjects.any(subject => turn < subject.tilings.size) {
    invariant every subject in @subjects {
      every i in 0..min(turn, subject.tilings.size) {
        tiling_passes(
          subject.input,
          subject.whole,
          subject.tilings[i],
          tiler,
          @tolerance,
          operation,
        )
      }
    }

    for subject in @subjects {
      tiling = subject.tilings.get(turn) else continue
      if not try_tiling(subject.input, subject.whole, tiling, tiler, @tolerance, operation) {
        return none
      }
    }

    turn += 1
  }

  Passed { border: tiler.border }
}

// Runs each block as a tile by itself, as far as the smallest tile allows, which puts a corner on
// every side of it. That takes a whole run's work for each block of a piece, so a search does it as
// seldom as it can.
pub fn Bench.try_blocks<T: Cell, U: Cell, E>(
  self,
  tiler: Tiler<T>,
  operation: fn(Grid<T>, Place) -> Grid<U> fails E,
) -> Bool fails Problem | E {
  claim if succeeds { result == @passes_blocks(tiler, operation) }

  for subject in @subjects {
    blocks =
      Tiling.finest(subject.input.width, subject.input.height, tiler.block, tiler.smallest_tile)
    if not try_tiling(subject.input, subject.whole, blocks, tiler, @tolerance, operation) {
      return false
    }
  }

  true
}

// Like `attempt`, but a tiler without corners also has to pass block by block.
pub fn Bench.attempt_strictly<T: Cell, U: Cell, E>(
  self,
  tiler: Tiler<T>,
  operation: fn(Grid<T>, Place) -> Grid<U> fails E,
) -> Passed? fails Problem | E {
  claim if succeeds and result is some(passed) { passed.border == tiler.border }
  claim if succeeds { (result is not none) == @passes_strictly(tiler, operation) }

  passed = try @attempt(tiler, operation)
  if tiler.borrows_corners or @try_blocks(tiler, operation) { passed } else { none }
}

// Leaves out the samples that are under this size along the axis.
pub fn Bench.at_least(self, axis: Axis, size: Int) -> Bench<T, U> {
  subjects = @subjects.filter(subject => size_along(subject.input, axis) >= size)
  Bench { subjects, tolerance: @tolerance }
}

// Whether the tiler goes wrong on a sample that's large enough to test this width along the axis.
pub spec fn Bench.fails_on_large<T: Cell, U: Cell, E>(
  self,
  axis: Axis,
  width: Size,
  tiler: Tiler<T>,
  operation: fn(Grid<T>, Place) -> Grid<U> fails E,
) -> Bool {
  opaque
  any subject in @subjects {
    keeps_strips_apart(subject.input, axis, width, tiler)
      and not Bench { subjects: [subject], tolerance: @tolerance }.passes_strictly(tiler, operation)
  }
}

pub fn Bench.finds_error_on_large<T: Cell, U: Cell, E>(
  self,
  axis: Axis,
  width: Size,
  tiler: Tiler<T>,
  operation: fn(Grid<T>, Place) -> Grid<U> fails E,
) -> Bool fails Problem | E {
  claim if succeeds { result == @fails_on_large(axis, width, tiler, operation) }

  for subject in @subjects {
    if not keeps_strips_apart(subject.input, axis, width, tiler) { continue }
    alone = Bench { subjects: [subject], tolerance: @tolerance }
    if alone.attempt_strictly(tiler, operation) is none { return true }
  }

  false
}
