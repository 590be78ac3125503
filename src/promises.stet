// What `examine` promises about its report. These are specs, so they're proved and never run.
import ./bench { passes_block_by_block, passes_every_tiling, prepare }
import ./cell { Cell }
import ./grid { Grid }
import ./made_up { Samples }
import ./options { Options }
import ./probe { has_probed_all, probe }
import ./sample_size { can_test_spec }
import ./search { is_within_search }
import ./survey { is_met }
import ./tiler { Place, Tiler }
import ./vouching { is_vouched_for_spec }

// Whether `found` keeps every rule for a tiler that's recommended or offered in place of the
// user's. It goes by its own block.
pub spec fn is_fit_to_offer<T: Cell, U: Cell, E>(
  found: Tiler<T>,
  samples: Samples<T>,
  tiler: Tiler<T>,
  options: Options<T>,
  operation: fn(Grid<T>, Place) -> Grid<U> fails E,
) -> Bool {
  found.smallest_tile == tiler.smallest_tile
    // It takes in what every disturbance changed.
    and probe(samples, options, found.block, tiler.block, operation) returns seen
    and has_probed_all(seen, samples, options, tiler.block, operation)
    and is_met(seen, found)
    // It isn't far wider than both the user's own border and the reach.
    and is_within_search(seen, tiler.border, found)
    // The samples can test it, and it isn't there just for those that are too small to.
    and can_test_spec(samples.given(), found)
    and prepare(samples.all, options, operation, found.block, found.smallest_tile) returns tests
    and is_vouched_for_spec(samples.given(), tests, seen, found, operation)
    // It has matched the whole result in every cell of every tiling. Without corners, it has also
    // matched block by block, in the finest tiles that it allows.
    and passes_every_tiling(samples.all, options, found, operation)
    and (found.borrows_corners
      or passes_block_by_block(samples.all, options.tolerance, found, operation))
}
