// Looks for a border to recommend.
import ./bench { Bench, Passed }
import ./block { Block }
import ./border { Border, Side }
import ./cell { Cell }
import ./grid { Grid }
import ./problem { Problem }
import ./setup { Setup }
import ./survey { Survey, is_met }
import ./tiler { Place, Tiler }

// How many blocks a search goes past both the user's border and the reach. With a tolerance, even a
// global operation passes at some width, and strips take a whole run's work for each block of it.
const most_extra_blocks = 256

// Whether no side of the other tiler's border is over 256 of its blocks wider than both the user's
// own and the reach, each in whole blocks.
pub spec fn is_within_search<T: Cell>(survey: Survey, own: Border, other: Tiler<T>) -> Bool {
  reach = survey.reach_for(other)
  is_near(other.border, own, reach, other.block)
}

spec fn is_near(border: Border, own: Border, reach: Border, block: Block) -> Bool {
  opaque
  (across, down) = (block.width, block.height)
  border.left <= max(own.left.round_up(across), reach.left.round_up(across)) + 256 * across
    and border.right <= max(own.right.round_up(across), reach.right.round_up(across)) + 256 * across
    and border.up <= max(own.up.round_up(down), reach.up.round_up(down)) + 256 * down
    and border.down <= max(own.down.round_up(down), reach.down.round_up(down)) + 256 * down
}

// Finds a border that works with this tiler's edges, corners and block. It's whole blocks, unless
// the tiler's own border is right and would have to grow for that.
pub fn recommend<T: Cell, U: Cell, E>(
  setup: Setup<T, U>,
  tiler: Tiler<T>,
  operation: fn(Grid<T>, Place) -> Grid<U> fails E,
) -> Passed? fails Problem | E {
  require setup.survey.block == tiler.block

  claim if succeeds and result is some(passed) {
    found = Tiler { ..tiler, border: passed.border }
    is_met(setup.survey, found)
      and setup.limit.covers(found.border)
      and setup.bench.passes_strictly(found, operation)
  }

  claim if succeeds and result is some(passed) and not tiler.block.divides(passed.border) {
    is_narrowed_by_blocks(passed.border, tiler.border, tiler.block)
      and setup.bench.passes(tiler, operation)
  }

  claim if succeeds and result is some(passed) {
    is_within_search(setup.survey, tiler.border, Tiler { ..tiler, border: passed.border })
  }

  // A guess that's right is never turned down, or made any wider.
  spec is_right = is_met(setup.survey, tiler)
    and setup.limit.covers(tiler.border)
    and setup.bench.passes_strictly(tiler, operation)

  claim if succeeds and is_right {
    result is some(passed) and tiler.border.covers(passed.border)
  }

  whole = find_whole_border(setup, tiler, operation)
  if tiler.block.divides(tiler.border) { return whole }
  if whole is some(passed) and tiler.border.covers(passed.border) { return whole }

  reach = setup.survey.reach_for(tiler)
  if not tiler.border.covers(reach) or not setup.limit.covers(tiler.border) { return whole }
  if setup.survey.is_diagonal and not tiler.borrows_corners { return whole }
  own = setup.bench.attempt(tiler, operation) else return whole
  settle(setup.bench, own, reach, tiler.border, tiler, operation) else whole
}

// Finds a border of whole blocks that works for this tiler. Its own border is only a guess.
pub fn find_whole_border<T: Cell, U: Cell, E>(
  setup: Setup<T, U>,
  tiler: Tiler<T>,
  operation: fn(Grid<T>, Place) -> Grid<U> fails E,
) -> Passed? fails Problem | E {
  require setup.survey.block == tiler.block

  claim if succeeds and result is some(passed) {
    found = Tiler { ..tiler, border: passed.border }
    is_met(setup.survey, found)
      and setup.limit.covers(found.border)
      and setup.bench.passes_strictly(found, operation)
  }

  claim if succeeds and result is some(passed) { tiler.block.divides(passed.border) }
  claim if succeeds and result is some(passed) {
    is_within_search(setup.survey, tiler.border, Tiler { ..tiler, border: passed.border })
  }

  spec is_right = tiler.block.divides(tiler.border)
    and is_met(setup.survey, tiler)
    and setup.limit.covers(tiler.border)
    and setup.bench.passes_strictly(tiler, operation)

  claim if succeeds and is_right {
    result is some(passed) and tiler.border.covers(passed.border)
  }

  reach = tiler.block.round_up(setup.survey.reach_for(tiler))
  testable = tiler.block.round_down(setup.limit)
  if not testable.covers(reach) or (setup.survey.is_diagonal and not tiler.borrows_corners) {
    return none
  }

  own = tiler.block.round_up(tiler.border)
  guess = Border.by_side(side => own.width(side).clamp(reach.width(side), testable.width(side)))
  widest = widest_to_try(guess, testable, tiler.block)
  spec seen = setup.survey.reach_for(tiler)
  prove every border: Border {
    if widest.covers(border) { is_near(border, tiler.border, seen, tiler.block) }
  } by {
    unfold is_near(border, tiler.border, seen, tiler.block)
  }

  prove if is_right {
    own == tiler.border and tiler.border.covers(reach) and testable.covers(tiler.border)
  }

  prove if is_right { identical(Tiler { ..tiler, border: guess }, tiler) }
  prove if is_right {
    setup.bench.passes_strictly(Tiler { ..tiler, border: guess }, operation)
  }

  for tried, candidate in candidates(reach, guess, widest, tiler.block) {
    invariant if is_right { tried == 0 or (tried == 1 and tiler.border != reach) }

    prove if is_right and (tried == 1 or tiler.border == reach) {
      identical(Tiler { ..tiler, border: candidate }, tiler)
    }

    prove if is_right and (tried == 1 or tiler.border == reach) {
      setup.bench.passes(Tiler { ..tiler, border: candidate }, operation)
    }

    wide = setup.bench.attempt(Tiler { ..tiler, border: candidate }, operation) else continue
    return settle(setup.bench, wide, reach, guess, tiler, operation)
  }

  none
}

// Narrows a border that passed. If the tiler has no corners and that fails block by block, it falls
// back on the guess.
fn settle<T: Cell, U: Cell, E>(
  bench: Bench<T, U>,
  wide: Passed,
  reach: Border,
  guess: Border,
  tiler: Tiler<T>,
  operation: fn(Grid<T>, Place) -> Grid<U> fails E,
) -> Passed? fails Problem | E {
  require wide.border.covers(reach) and guess.covers(reach)
  proved require bench.passes(Tiler { ..tiler, border: wide.border }, operation)

  claim if succeeds and result is some(passed) {
    passed.border.covers(reach)
      and bench.passes_strictly(Tiler { ..tiler, border: passed.border }, operation)
      and (is_narrowed_by_blocks(passed.border, wide.border, tiler.block)
        or is_narrowed_by_blocks(passed.border, guess, tiler.block))
  }

  claim if succeeds and bench.passes_strictly(Tiler { ..tiler, border: guess }, operation) {
    result is not none
  }

  best = narrow(bench, wide, reach, tiler, is_strict: false, operation)

  // Strips have no corners, so a rare feature that needs one may have met none so far.
  if tiler.borrows_corners or bench.try_blocks(Tiler { ..tiler, border: best.border }, operation) {
    return best
  }

  // Or it needs either of two sides, and no tiling cut both at once. Then the guess may still be
  // right. Wider borders would take too long to run block by block.
  if guess == best.border { return none }
  own = bench.attempt_strictly(Tiler { ..tiler, border: guess }, operation) else return none
  narrow(bench, own, reach, tiler, is_strict: true, operation)
}

// Whether each side is as wide as it was, or else is narrower and whole blocks.
pub spec fn is_narrowed_by_blocks(border: Border, wide: Border, block: Block) -> Bool {
  wide.covers(border)
    and (border.left == wide.left or border.left % block.width == 0)
    and (border.right == wide.right or border.right % block.width == 0)
    and (border.up == wide.up or border.up % block.height == 0)
    and (border.down == wide.down or border.down % block.height == 0)
}

// Narrows each side of a border that passed by bisection, to whole blocks but never below the
// reach.
fn narrow<T: Cell, U: Cell, E>(
  bench: Bench<T, U>,
  wide: Passed,
  reach: Border,
  tiler: Tiler<T>,
  is_strict: Bool,
  operation: fn(Grid<T>, Place) -> Grid<U> fails E,
) -> Passed fails Problem | E {
  require wide.border.covers(reach)

  claim if succeeds {
    is_narrowed_by_blocks(result.border, wide.border, tiler.block) and result.border.covers(reach)
  }

  claim if succeeds and result.border != wide.border {
    found = Tiler { ..tiler, border: result.border }
    bench.passes(found, operation) and (not is_strict or bench.passes_strictly(found, operation))
  }

  var best = wide
  for side in Side.all {
    length = tiler.block.length_toward(side)
    var low = reach.width(side).ceil_div(length)
    while low * length < best.border.width(side) {
      invariant best.border.covers(reach)
        and is_narrowed_by_blocks(best.border, wide.border, tiler.block)
        and low * length >= reach.width(side)
      invariant if best.border != wide.border {
        found = Tiler { ..tiler, border: best.border }
        bench.passes(found, operation)
          and (not is_strict or bench.passes_strictly(found, operation))
      }

      decreases best.border.width(side) - low * length

      middle = (low + best.border.width(side).ceil_div(length)) / 2
      narrower = Tiler { ..tiler, border: best.border.with_width(side, middle * length) }
      outcome = if is_strict {
        bench.attempt_strictly(narrower, operation)
      } else {
        bench.attempt(narrower, operation)
      }

      if outcome is some(passed) { best = passed } else { low = middle + 1 }
    }
  }

  best
}

// Where a search from this guess ends.
fn widest_to_try(guess: Border, limit: Border, block: Block) -> Border {
  require limit.covers(guess) and block.divides(guess) and block.divides(limit)

  claim result.covers(guess) and limit.covers(result) and block.divides(result)
  claim max(result.left - guess.left, result.right - guess.right) <= 256 * block.width
  claim max(result.up - guess.up, result.down - guess.down) <= 256 * block.height

  Border.by_side(side => {
    min(guess.width(side) + most_extra_blocks * block.length_toward(side), limit.width(side))
  })
}

// The reach itself, then the guess, and then ever wider borders up to the limit.
fn candidates(reach: Border, guess: Border, limit: Border, block: Block) -> List<Border> {
  require limit.covers(guess) and guess.covers(reach)
  require block.divides(reach) and block.divides(guess) and block.divides(limit)

  claim every border in result {
    border.covers(reach) and limit.covers(border) and block.divides(border)
  }

  claim result.first() == reach
  claim if guess != reach { result.get(1) == guess }

  var borders: List<Border> = [reach]
  borders.push_unique(guess)

  widest = max(max(limit.left, limit.right), max(limit.up, limit.down))
  var extra = 1
  while extra < widest {
    borders.push_unique(Border.by_side(side => {
      min(reach.width(side) + extra * block.length_toward(side), limit.width(side))
    }))

    extra *= 2
  }

  borders.push_unique(limit)
  borders
}
