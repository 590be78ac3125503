// Decides whether a border that passed can be trusted. A sample that's too small for a border may
// pass just because each tile sees all of it, and a blank one passes with any border. So a sample
// that's large enough to test the border, by sample_size.stet, has to vouch for it by needing it.
//
// Each check is followed by its spec, which has the same name with `_spec` at the end.
import ./bench { Bench }
import ./block { one_block_less }
import ./border { Axis, Border, Side }
import ./cell { Cell }
import ./grid { Grid }
import ./problem { Problem }
import ./sample_size { keeps_strips_apart, size_along }
import ./survey { Survey }
import ./tiler { Place, Tiler }

// Refuses a border that only samples which are too small to test it need.
pub fn check_vouched_for<T: Cell, U: Cell, E>(
  samples: [Grid<T>],
  bench: Bench<T, U>,
  survey: Survey,
  working: Tiler<T>,
  operation: fn(Grid<T>, Place) -> Grid<U> fails E,
) fails Problem | E {
  claim if succeeds {
    is_vouched_for_spec(samples, bench, survey, working, operation)
  }

  if not is_vouched_for(samples, bench, survey, working, operation) {
    fail Problem.untested_border(working.border)
  }
}

pub fn is_vouched_for<T: Cell, U: Cell, E>(
  samples: [Grid<T>],
  bench: Bench<T, U>,
  survey: Survey,
  working: Tiler<T>,
  operation: fn(Grid<T>, Place) -> Grid<U> fails E,
) -> Bool fails Problem | E {
  claim if succeeds and result {
    is_vouched_for_spec(samples, bench, survey, working, operation)
  }

  tested = survey.tested_reach()
  reach = survey.reach_for(working)
  for axis in Axis.all {
    is_vouched = vouches_along_axis(samples, bench, tested, working, axis, operation)
      and vouches_on_side(samples, bench, tested, working, axis, axis.before, operation)
      and vouches_on_side(samples, bench, tested, working, axis, axis.after, operation)
      and vouches_around(samples, bench, reach, working, axis, axis.before, operation)
      and vouches_around(samples, bench, reach, working, axis, axis.after, operation)
    if not is_vouched { return false }
  }

  true
}

// Whether no part of the border is there just for samples that are too small to test it.
pub spec fn is_vouched_for_spec<T: Cell, U: Cell, E>(
  samples: [Grid<T>],
  bench: Bench<T, U>,
  survey: Survey,
  working: Tiler<T>,
  operation: fn(Grid<T>, Place) -> Grid<U> fails E,
) -> Bool {
  tested = survey.tested_reach()
  reach = survey.reach_for(working)
  vouches_along_axis_spec(samples, bench, tested, working, :x, operation)
    and vouches_along_axis_spec(samples, bench, tested, working, :y, operation)
    and vouches_on_side_spec(samples, bench, tested, working, :x, :left, operation)
    and vouches_on_side_spec(samples, bench, tested, working, :x, :right, operation)
    and vouches_on_side_spec(samples, bench, tested, working, :y, :up, operation)
    and vouches_on_side_spec(samples, bench, tested, working, :y, :down, operation)
    and vouches_around_spec(samples, bench, reach, working, :x, :left, operation)
    and vouches_around_spec(samples, bench, reach, working, :x, :right, operation)
    and vouches_around_spec(samples, bench, reach, working, :y, :up, operation)
    and vouches_around_spec(samples, bench, reach, working, :y, :down, operation)
}

// Whether a large enough sample needs the border's wider side along the axis.
fn vouches_along_axis<T: Cell, U: Cell, E>(
  samples: [Grid<T>],
  bench: Bench<T, U>,
  tested: Border,
  working: Tiler<T>,
  axis: Axis,
  operation: fn(Grid<T>, Place) -> Grid<U> fails E,
) -> Bool fails Problem | E {
  claim if succeeds {
    result == vouches_along_axis_spec(samples, bench, tested, working, axis, operation)
  }

  width = working.border.widest_along(axis)
  if width <= tested.widest_along(axis) { return true }
  if samples.all(sample => keeps_strips_apart(sample, axis, width, working)) { return true }

  less = one_block_less(width, working.block.length(axis))
  narrower = Tiler { ..working, border: working.border.capped_along(axis, less) }
  bench.finds_error_on_large(axis, width, narrower, operation)
}

// Whether a sample that's large enough to test the border's width along the axis has shown a need
// for it, by a disturbance or by going wrong with less. If none is too small, there's no doubt.
spec fn vouches_along_axis_spec<T: Cell, U: Cell, E>(
  samples: [Grid<T>],
  bench: Bench<T, U>,
  tested: Border,
  working: Tiler<T>,
  axis: Axis,
  operation: fn(Grid<T>, Place) -> Grid<U> fails E,
) -> Bool {
  width = working.border.widest_along(axis)
  if width > tested.widest_along(axis)
      and any sample in samples { not keeps_strips_apart(sample, axis, width, working) } {
    less = one_block_less(width, working.block.length(axis))
    narrower = Tiler { ..working, border: working.border.capped_along(axis, less) }
    bench.fails_on_large(axis, width, narrower, operation)
  }
}

// Whether one needs this side too, or else no sample goes wrong with less of it. That lets by an
// influence that the probes only happened to see on a small sample, such as one off a mirrored
// edge.
fn vouches_on_side<T: Cell, U: Cell, E>(
  samples: [Grid<T>],
  bench: Bench<T, U>,
  tested: Border,
  working: Tiler<T>,
  axis: Axis,
  side: Side,
  operation: fn(Grid<T>, Place) -> Grid<U> fails E,
) -> Bool fails Problem | E {
  claim if succeeds {
    result == vouches_on_side_spec(samples, bench, tested, working, axis, side, operation)
  }

  width = working.border.width(side)
  if width <= tested.width(side) { return true }
  if samples.all(sample => keeps_strips_apart(sample, axis, width, working)) { return true }

  less = one_block_less(width, working.block.length(axis))
  narrower = Tiler { ..working, border: working.border.with_width(side, less) }
  prove vouches_on_side_spec(samples, bench, tested, working, axis, side, operation)
      == (bench.passes_strictly(narrower, operation)
        or bench.fails_on_large(axis, width, narrower, operation)) by {
    unfold vouches_on_side_spec(samples, bench, tested, working, axis, side, operation)
  }

  bench.finds_error_on_large(axis, width, narrower, operation)
    or bench.attempt_strictly(narrower, operation) is not none
}

// Whether a large enough sample has shown a need for this side, if any goes wrong with less of it.
spec fn vouches_on_side_spec<T: Cell, U: Cell, E>(
  samples: [Grid<T>],
  bench: Bench<T, U>,
  tested: Border,
  working: Tiler<T>,
  axis: Axis,
  side: Side,
  operation: fn(Grid<T>, Place) -> Grid<U> fails E,
) -> Bool {
  opaque
  width = working.border.width(side)
  if width <= tested.width(side)
      or every sample in samples { keeps_strips_apart(sample, axis, width, working) } {
    return true
  }

  less = one_block_less(width, working.block.length(axis))
  narrower = Tiler { ..working, border: working.border.with_width(side, less) }
  bench.passes_strictly(narrower, operation)
    or bench.fails_on_large(axis, width, narrower, operation)
}

// If an axis wraps, no border is cut short, so a tile can see nearly all of a sample that tests it.
// So a side that the reach doesn't account for has to be needed where a block sees at most half.
fn vouches_around<T: Cell, U: Cell, E>(
  samples: [Grid<T>],
  bench: Bench<T, U>,
  reach: Border,
  working: Tiler<T>,
  axis: Axis,
  side: Side,
  operation: fn(Grid<T>, Place) -> Grid<U> fails E,
) -> Bool fails Problem | E {
  claim if succeeds {
    result == vouches_around_spec(samples, bench, reach, working, axis, side, operation)
  }

  (width, length) = (working.border.width(side), working.block.length(axis))
  if not working.wraps(axis) or width <= reach.width(side).round_up(length) { return true }
  two_pieces = 2 * (width + length + width)
  if samples.all(sample => size_along(sample, axis) >= two_pieces) { return true }

  less = one_block_less(width, length)
  narrower = Tiler { ..working, border: working.border.with_width(side, less) }
  bench.at_least(axis, two_pieces).finds_error_on_large(axis, width, narrower, operation)
}

// Whether a sample of 4b + 2k goes wrong with less of this side, if the axis wraps and the side is
// wider than the reach in whole blocks. If none is smaller than that, there's no doubt.
spec fn vouches_around_spec<T: Cell, U: Cell, E>(
  samples: [Grid<T>],
  bench: Bench<T, U>,
  reach: Border,
  working: Tiler<T>,
  axis: Axis,
  side: Side,
  operation: fn(Grid<T>, Place) -> Grid<U> fails E,
) -> Bool {
  (b, k) = (working.border.width(side), working.block.length(axis))
  if working.edges(axis) is :wrap
      and b > reach.width(side).round_up(k)
      and any sample in samples { size_along(sample, axis) < 4 * b + 2 * k } {
    narrower = Tiler { ..working, border: working.border.with_width(side, one_block_less(b, k)) }
    bench.at_least(axis, 4 * b + 2 * k).fails_on_large(axis, b, narrower, operation)
  }
}
