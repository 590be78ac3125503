// Looks for a tiler that passes, changing as little of the user's as it can.
import ./bench { passing_bench_passes_samples }
import ./block { Block }
import ./border { Border }
import ./cell { Cell }
import ./grid { Grid }
import ./made_up { Samples }
import ./options { Options }
import ./problem { Problem }
import ./promises { is_fit_to_offer }
import ./sample_size { can_test, can_test_spec, check_testable }
import ./search { find_whole_border, is_narrowed_by_blocks, is_within_search, recommend }
import ./setup { Setup, set_up }
import ./shift { Shift }
import ./survey { Survey, is_met }
import ./tiler { Edge, Place, Tiler }
import ./vouching { check_vouched_for, is_vouched_for, is_vouched_for_spec }
import ./wrapping { wrap_evidence }

// The tiler that passed. If only its border differs from the user's, that border is recommended.
// Otherwise it's offered as a remedy.
pub data Cure<T: Copy + Owned> { tiler: Tiler<T>, change: Change }

// How far a cure departs from the user's tiler. Each case may include those before it.
pub type Change = border_only | corners_or_block | edges

// Looks for a cure with the user's block: another border, or else corners or other edges. If the
// samples can't vouch for the first that passes, the call is refused.
pub fn find_cure<T: Cell, U: Cell, E>(
  samples: Samples<T>,
  options: Options<T>,
  setup: Setup<T, U>,
  tiler: Tiler<T>,
  operation: fn(Grid<T>, Place) -> Grid<U> fails E,
) -> Cure<T>? fails Problem | E {
  proved require setup.is_for(samples, options, tiler, tiler.block, operation)

  claim if succeeds and result is some(cure) {
    cure.tiler.block == tiler.block
      and is_fit_to_offer(cure.tiler, samples, tiler, options, operation)
  }

  claim if succeeds and result is some(cure) and cure.change is :border_only {
    identical(cure.tiler, Tiler { ..tiler, border: cure.tiler.border })
  }

  // It's whole blocks, except where a right tiler's own border is kept.
  claim if succeeds and result is some(cure) and not tiler.block.divides(cure.tiler.border) {
    cure.change is :border_only
      and is_narrowed_by_blocks(cure.tiler.border, tiler.border, tiler.block)
      and setup.bench.passes(tiler, operation)
  }

  // A tiler that's right is never turned down, or made any wider.
  spec is_right = is_met(setup.survey, tiler)
    and setup.limit.covers(tiler.border)
    and setup.bench.passes_strictly(tiler, operation)

  claim if succeeds and is_right {
    result is some(cure) and cure.change is :border_only and tiler.border.covers(cure.tiler.border)
  }

  found = if recommend(setup, tiler, operation) is some(passed) {
    Cure { tiler: Tiler { ..tiler, border: passed.border }, change: :border_only }
  } else {
    candidates = alternatives(setup.survey, tiler, setup.limit)
    try find_remedy(
      samples.given(),
      setup,
      proof_only(tiler),
      candidates,
      skips_untested: false,
      operation,
    )
  }

  check_testable(samples.given(), found.tiler)
  check_vouched_for(samples.given(), setup.bench, setup.survey, found.tiler, operation)
  proof passing_bench_passes_samples(setup.bench, samples.all, options, found.tiler, operation)
  found
}

// Tries the periods of position dependence as the block, with the tiler's own edges and corners and
// then with the others. One that the samples can't vouch for is passed over.
pub fn find_block_remedy<T: Cell, U: Cell, E>(
  samples: Samples<T>,
  options: Options<T>,
  tiler: Tiler<T>,
  shifts: [Shift],
  operation: fn(Grid<T>, Place) -> Grid<U> fails E,
) -> Cure<T>? fails Problem | E {
  claim if succeeds and result is some(cure) {
    cure.change is not :border_only
      and cure.tiler.block != tiler.block
      and cure.tiler.block.divides(cure.tiler.border)
      and is_fit_to_offer(cure.tiler, samples, tiler, options, operation)
  }

  block = try block_of_periods(shifts, tiler.block)
  reblocked = Tiler { ..tiler, block }
  if block == tiler.block
      or not can_test(samples.given(), Tiler { ..reblocked, border: Border {} }) {
    return none
  }

  setup = set_up(samples, options, tiler, block, operation)
  candidates = [Cure { tiler: reblocked, change: :corners_or_block }]
    + alternatives(setup.survey, reblocked, setup.limit)
  found = try find_remedy(
    samples.given(),
    setup,
    proof_only(reblocked),
    candidates,
    skips_untested: true,
    operation,
  )
  proof passing_bench_passes_samples(setup.bench, samples.all, options, found.tiler, operation)
  found
}

// Returns the first candidate that some border of whole blocks works for, with that border.
fn find_remedy<T: Cell, U: Cell, E>(
  samples: [Grid<T>],
  setup: Setup<T, U>,
  base: ProofOnly<Tiler<T>>,
  candidates: [Cure<T>],
  skips_untested: Bool,
  operation: fn(Grid<T>, Place) -> Grid<U> fails E,
) -> Cure<T>? fails Problem | E {
  proved require every candidate in candidates { candidate.is_variant_of(base) }

  claim if succeeds and result is some(cure) {
    cure.change is not :border_only
      and cure.tiler.block == base.block
      and cure.tiler.smallest_tile == base.smallest_tile
      and base.block.divides(cure.tiler.border)
      and is_met(setup.survey, cure.tiler)
      and setup.limit.covers(cure.tiler.border)
      and is_within_search(setup.survey, base.border, cure.tiler)
      and setup.bench.passes_strictly(cure.tiler, operation)
  }

  claim if succeeds and skips_untested and result is some(cure) {
    can_test_spec(samples, cure.tiler)
      and is_vouched_for_spec(samples, setup.bench, setup.survey, cure.tiler, operation)
  }

  for candidate in candidates {
    passed = find_whole_border(setup, candidate.tiler, operation) else continue
    found = Tiler { ..candidate.tiler, border: passed.border }
    is_taken = not skips_untested
      or (can_test(samples, found)
        and is_vouched_for(samples, setup.bench, setup.survey, found, operation))
    if is_taken { return Cure { ..candidate, tiler: found } }
  }

  none
}

// Whether it's a remedy that differs from the tiler in nothing but its edges and corners.
spec fn Cure.is_variant_of(self, tiler: Tiler<T>) -> Bool {
  @change is not :border_only
    and @tiler.border == tiler.border
    and @tiler.block == tiler.block
    and @tiler.smallest_tile == tiler.smallest_tile
}

// The block with each shift's period on that axis, or none if a shift has no period.
fn block_of_periods(shifts: [Shift], own: Block) -> Block? {
  var block = own
  for shift in shifts {
    period = try shift.period
    match shift.axis {
      :x => block.width = period
      :y => block.height = period
    }
  }

  block
}

// The tiler with corners, and with other ways to handle the edges, from the smallest change up.
fn alternatives<T: Cell>(survey: Survey, tiler: Tiler<T>, limit: Border) -> List<Cure<T>> {
  claim every other in result { other.is_variant_of(tiler) }

  var others = List<Cure<T>>()
  if not tiler.borrows_corners {
    others.push(Cure { tiler: Tiler { ..tiler, borrows_corners: true }, change: :corners_or_block })
  }

  wraps_x = wrap_evidence(survey, :x, limit) is not :absent
  wraps_y = wrap_evidence(survey, :y, limit) is not :absent
  is_padded =
    (tiler.x_edges is not :clip and not wraps_x) or (tiler.y_edges is not :clip and not wraps_y)
  edges: List<Edge<T>> = if is_padded {
    [:nearest, :reflect, :mirror, :clip]
  } else if wraps_x or wraps_y {
    [:clip]
  } else {
    []
  }

  for edge in edges {
    x_edges = other_edge(tiler.x_edges, edge, wraps_x)
    y_edges = other_edge(tiler.y_edges, edge, wraps_y)
    others.push(Cure { tiler: Tiler { ..tiler, x_edges, y_edges }, change: :edges })
    if not tiler.borrows_corners {
      others.push(Cure {
        tiler: Tiler { ..tiler, x_edges, y_edges, borrows_corners: true },
        change: :edges,
      })
    }
  }

  others
}

// Padding can't do better than the real edge, so an axis that's clipped stays so unless it wraps.
fn other_edge<T: Cell>(current: Edge<T>, other: Edge<T>, is_wrapped: Bool) -> Edge<T> {
  if is_wrapped { :wrap } else if current is :clip { :clip } else { other }
}
