// The samples, their results when they're run whole, and the tilings that they're tried with.
import ./border { Border }
import ./cell { Cell, Tolerance }
import ./comparison { map_tiling, tiling_passes, try_tiling }
import ./error_map { ErrorMap, Zoning }
import ./grid { Grid }
import ./options { Options }
import ./problem { Problem }
import ./tiler { Place, Tiler, run_whole }
import ./tiling { Tiling, tilings_to_try }

// One sample, run in one tiling.
pub data Trial { sample: Size, tiling: Tiling, errors: ErrorMap }

// A border that had no errors in any tiling of any sample. A wider border isn't sure to pass just
// because a narrower one does, so the only way to get one of these is to run it.
pub check Passed { pub border: Border }

type Subject<T: Cell, U: Cell> { input: Grid<T>, whole: Grid<U>, tilings: List<Tiling> }

pub type Bench<T: Cell, U: Cell> { subjects: List<Subject<T, U>>, tolerance: Tolerance }

// Whether the tiler passes every tiling of every sample.
pub spec fn Bench.passes<T: Cell, U: Cell, E>(
  self,
  tiler: Tiler<T>,
  operation: fn(Grid<T>, Place) -> Grid<U> fails E,
) -> Bool {
  every subject in @subjects {
    every tiling in subject.tilings {
      tiling_passes(subject.input, subject.whole, tiling, tiler, @tolerance, operation)
    }
  }
}

pub fn prepare<T: Cell, U: Cell, E>(
  samples: [Grid<T>],
  options: Options<T>,
  operation: fn(Grid<T>, Place) -> Grid<U> fails E,
) -> Bench<T, U> fails Problem | E {
  var subjects = List<Subject<T, U>>()
  for index, input in samples {
    tilings =
      tilings_to_try(input.width, input.height, options.uneven_tilings, options.seed +% index)
    subjects.push(Subject { input, whole: run_whole(input, operation), tilings })
  }

  Bench { subjects, tolerance: options.tolerance }
}

// Runs every tiling of every sample, and maps its errors. The reach decides their zones.
pub fn Bench.trials<T: Cell, U: Cell, E>(
  self,
  tiler: Tiler<T>,
  reach: Border,
  operation: fn(Grid<T>, Place) -> Grid<U> fails E,
) -> List<Trial> fails Problem | E {
  zoning = Zoning { reach, border: tiler.border, lacks_corners: not tiler.borrows_corners }
  var trials = List<Trial>()
  for sample, subject in @subjects {
    for tiling in subject.tilings {
      errors =
        map_tiling(subject.input, subject.whole, tiling, tiler, zoning, @tolerance, operation)
      trials.push(Trial { sample, tiling, errors })
    }
  }

  trials
}

// Returns none if those same trials have an error. It stops at the first wrong tile, since a search
// tries wide borders that would take long to run in full.
pub fn Bench.attempt<T: Cell, U: Cell, E>(
  self,
  tiler: Tiler<T>,
  operation: fn(Grid<T>, Place) -> Grid<U> fails E,
) -> Passed? fails Problem | E {
  claim if succeeds and result is some(passed) { passed.border == tiler.border }
  claim if succeeds { (result is not none) == @passes(tiler, operation) }

  for subject in @subjects {
    for tiling in subject.tilings {
      if not try_tiling(subject.input, subject.whole, tiling, tiler, @tolerance, operation) {
        return none
      }
    }
  }

  Passed { border: tiler.border }
}
