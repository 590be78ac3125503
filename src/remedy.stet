// Looks for another tiler that passes, where no border will do for the user's.
import ./bench {
  Bench, bench_stands_for_samples, blocks_stand_for_samples, passes_block_by_block,
  passes_every_tiling, prepare,
}
import ./block { Block }
import ./border { Border }
import ./cell { Cell }
import ./grid { Grid }
import ./made_up { Samples }
import ./options { Options }
import ./probe { has_probed_all, probe }
import ./problem { Problem }
import ./sample_size { can_test, can_test_spec, widest_testable }
import ./search { find_whole_border, is_within_search }
import ./shift { Shift }
import ./survey { Survey, is_met }
import ./tiler { Edge, Place, Tiler }
import ./vouching { is_vouched_for, is_vouched_for_spec }
import ./wrapping { wrap_evidence }

// A tiler that passed every tiling, where no border would do for the user's.
pub data Remedy<T: Copy + Owned> { tiler: Tiler<T>, changes_edges: Bool }

// Tries borrowing corners, and other ways to handle the edges, starting with the smallest change.
pub fn find_remedy<T: Cell, U: Cell, E>(
  bench: Bench<T, U>,
  survey: Survey,
  tiler: Tiler<T>,
  limit: Border,
  operation: fn(Grid<T>, Place) -> Grid<U> fails E,
) -> Remedy<T>? fails Problem | E {
  claim if succeeds and result is some(remedy) {
    is_met(survey, remedy.tiler)
      and limit.covers(remedy.tiler.border)
      and is_within_search(survey, tiler.border, remedy.tiler)
      and remedy.tiler.block == tiler.block
      and remedy.tiler.smallest_tile == tiler.smallest_tile
      and tiler.block.divides(remedy.tiler.border)
      and bench.passes_strictly(remedy.tiler, operation)
  }

  for candidate in alternatives(survey, tiler, limit) {
    passed = find_whole_border(bench, survey, candidate.tiler, limit, operation) else continue
    return Remedy { ..candidate, tiler: Tiler { ..candidate.tiler, border: passed.border } }
  }

  none
}

// Tries the periods of position dependence as the block, with the tiler's own edges and corners and
// then with the others.
pub fn find_block_remedy<T: Cell, U: Cell, E>(
  samples: Samples<T>,
  options: Options<T>,
  tiler: Tiler<T>,
  shifts: [Shift],
  operation: fn(Grid<T>, Place) -> Grid<U> fails E,
) -> Remedy<T>? fails Problem | E {
  // It meets every rule for a remedy, going by its own block.
  claim if succeeds and result is some(remedy) {
    other = remedy.tiler
    other.block != tiler.block
      and other.smallest_tile == tiler.smallest_tile
      and other.block.divides(other.border)
      and can_test_spec(samples.given(), other)
      and probe(samples, options, other.block, tiler.block, operation) returns seen
      and has_probed_all(seen, samples, options, tiler.block, operation)
      and is_met(seen, other)
      and is_within_search(seen, tiler.border, other)
      and prepare(samples.all, options, operation, other.block, other.smallest_tile) returns tests
      and is_vouched_for_spec(samples.given(), tests, seen, other, operation)
      and passes_every_tiling(samples.all, options, other, operation)
      and (other.borrows_corners
        or passes_block_by_block(samples.all, options.tolerance, other, operation))
  }

  block = try block_of_periods(shifts, tiler.block)
  if block == tiler.block
      or not can_test(samples.given(), Tiler { ..tiler, border: Border {}, block }) {
    return none
  }

  survey = probe(samples, options, block, tiler.block, operation)
  bench = prepare(samples.all, options, operation, block, tiler.smallest_tile)
  limit = widest_testable(samples.given(), block)
  own = Remedy { tiler: Tiler { ..tiler, block }, changes_edges: false }
  for candidate in [own] + alternatives(survey, own.tiler, limit) {
    passed = find_whole_border(bench, survey, candidate.tiler, limit, operation) else continue
    found = Tiler { ..candidate.tiler, border: passed.border }
    if can_test(samples.given(), found)
        and is_vouched_for(samples.given(), bench, survey, found, operation) {
      proof bench_stands_for_samples(bench, samples.all, options, found, operation)
      proof blocks_stand_for_samples(bench, samples.all, options, found, operation)
      return Remedy { ..candidate, tiler: found }
    }
  }

  none
}

// The block with each shift's period on that axis, or none if a shift has no period.
fn block_of_periods(shifts: [Shift], own: Block) -> Block? {
  var block = own
  for shift in shifts {
    period = try shift.period
    match shift.axis {
      :x => block.width = period
      :y => block.height = period
    }
  }

  block
}

fn alternatives<T: Cell>(survey: Survey, tiler: Tiler<T>, limit: Border) -> List<Remedy<T>> {
  claim every other in result {
    other.tiler.border == tiler.border
      and other.tiler.block == tiler.block
      and other.tiler.smallest_tile == tiler.smallest_tile
  }

  var others = List<Remedy<T>>()
  if not tiler.borrows_corners {
    others.push(Remedy { tiler: Tiler { ..tiler, borrows_corners: true }, changes_edges: false })
  }

  wraps_x = wrap_evidence(survey, :x, limit) is not :absent
  wraps_y = wrap_evidence(survey, :y, limit) is not :absent
  is_padded =
    (tiler.x_edges is not :clip and not wraps_x) or (tiler.y_edges is not :clip and not wraps_y)
  edges: List<Edge<T>> = if is_padded {
    [:nearest, :reflect, :mirror, :clip]
  } else if wraps_x or wraps_y {
    [:clip]
  } else {
    []
  }

  for edge in edges {
    x_edges = other_edge(tiler.x_edges, edge, wraps_x)
    y_edges = other_edge(tiler.y_edges, edge, wraps_y)
    others.push(Remedy { tiler: Tiler { ..tiler, x_edges, y_edges }, changes_edges: true })
    if not tiler.borrows_corners {
      others.push(Remedy {
        tiler: Tiler { ..tiler, x_edges, y_edges, borrows_corners: true },
        changes_edges: true,
      })
    }
  }

  others
}

// Padding can't do better than the real edge, so an axis that's clipped stays so unless it wraps.
fn other_edge<T: Cell>(current: Edge<T>, other: Edge<T>, is_wrapped: Bool) -> Edge<T> {
  if is_wrapped { :wrap } else if current is :clip { :clip } else { other }
}
