// What has to be measured before a border can be searched for. It's done for the user's block, and
// again if another block is tried as a remedy.
import ./bench { Bench, prepare }
import ./block { Block }
import ./border { Border }
import ./cell { Cell }
import ./grid { Grid }
import ./made_up { Samples }
import ./options { Options }
import ./probe { has_probed_all, probe }
import ./problem { Problem }
import ./sample_size { widest_testable }
import ./survey { Survey }
import ./tiler { Place, Tiler }

pub data Setup<T: Cell, U: Cell> {
  survey: Survey,
  bench: Bench<T, U>,
  // The widest border that the samples can test.
  limit: Border,
}

// The tiler is the user's, even if the block isn't.
pub fn set_up<T: Cell, U: Cell, E>(
  samples: Samples<T>,
  options: Options<T>,
  tiler: Tiler<T>,
  block: Block,
  operation: fn(Grid<T>, Place) -> Grid<U> fails E,
) -> Setup<T, U> fails Problem | E {
  claim if succeeds { result.is_for(samples, options, tiler, block, operation) }

  survey = probe(samples, options, block, tiler.block, operation)
  bench = prepare(samples.all, options, operation, block, tiler.smallest_tile)
  Setup { survey, bench, limit: widest_testable(samples.given(), block) }
}

// Whether it holds what's measured from these samples, with this block.
pub spec fn Setup.is_for<T: Cell, U: Cell, E>(
  self,
  samples: Samples<T>,
  options: Options<T>,
  tiler: Tiler<T>,
  block: Block,
  operation: fn(Grid<T>, Place) -> Grid<U> fails E,
) -> Bool {
  probe(samples, options, block, tiler.block, operation) returns seen
    and identical(@survey, seen)
    and @survey.block == block
    and has_probed_all(@survey, samples, options, tiler.block, operation)
    and prepare(samples.all, options, operation, block, tiler.smallest_tile) returns tests
    and identical(@bench, tests)
    and @bench.is_for(samples.all, options, block, tiler.smallest_tile, operation)
    and @limit == widest_testable(samples.given(), block)
}
