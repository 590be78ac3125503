// Looks for results that depend on where a piece starts.
import ./block { Block }
import ./border { Axis, Border }
import ./cell { Cell, Tolerance, differs }
import ./grid { Grid, Length, Point }
import ./problem { Problem }
import ./survey { Survey }
import ./tiler { Place, run_piece }
import ./tiling { TileSize }
import ./wrapping { own_reach }

// In blocks. That's enough to see the period of the usual codecs and dither patterns.
const longest_shift = 16

// A cell's result changed when the origin moved, though the cells around it were the same.
pub data Shift {
  sample: Size,
  axis: Axis,
  // How many cells the origin moved.
  distance: Size,
  changed: Point,
  // The shortest shift that changed nothing where others did, if none of its multiples did either.
  // It's in cells, and is whole blocks.
  period: Size?,
}

// Looks along each axis where influence is short enough to be told from position.
pub fn find_shifts<T: Cell, U: Cell, E>(
  samples: [Grid<T>],
  survey: Survey,
  limit: Border,
  smallest: TileSize,
  tolerance: Tolerance,
  operation: fn(Grid<T>, Place) -> Grid<U> fails E,
) -> List<Shift> fails Problem | E {
  reach = own_reach(survey, limit)
  Axis.all
    .filter(axis => limit.covers_along(axis, reach))
    .filter_map(
      axis => find_shift(samples, axis, reach, tolerance, operation, survey.block, smallest)
    )
}

// The reach says how much of each end to leave out, since the cells there see where the piece ends.
fn find_shift<T: Cell, U: Cell, E>(
  samples: [Grid<T>],
  axis: Axis,
  reach: Border,
  tolerance: Tolerance,
  operation: fn(Grid<T>, Place) -> Grid<U> fails E,
  block: Block = Block {},
  smallest: TileSize = TileSize {},
) -> Shift? fails Problem | E {
  length = block.length(axis)
  needed = block.round_up(reach)
  var first: Shift? = none, harmless = Set<Int>(), failed = Set<Int>()
  for index, sample in samples {
    size = if axis is :x { sample.width } else { sample.height }
    (room, kept) = room_to_shift(size, length, smallest.length(axis)) else continue
    unshifted = run_rolled(sample, axis, kept, 0, operation)

    // The margins are generous, so an influence that the probes missed isn't taken for position.
    before = max(needed.width(axis.before), kept / 4)
    after = max(needed.width(axis.after), kept / 4)

    // Blank cells may be the same at any shift. So one that changes nothing is evidence of a period
    // only while some cell that's compared has been changed by another.
    var last_changed = -1
    for distance in length..=room by length {
      (start, end) = (distance + before, kept - after)
      if start >= end { break }

      shifted = run_rolled(sample, axis, kept, distance, operation)
      changed = changes(unshifted, shifted, axis, distance, start, end, tolerance)
      if changed.is_empty() {
        if last_changed >= start { harmless.add(distance) }
        continue
      }

      failed.add(distance)
      for point in changed {
        last_changed = max(last_changed, along(axis, point.x, point.y))
      }

      if first is none {
        first = Shift { sample: index, axis, distance, changed: changed[0], period: none }
      }
    }
  }

  period = harmless.keys().filter(step => not failed.any(distance => distance % step == 0)).min()
  Shift { ..try first, period }
}

// The longest shift along an axis of this size, and how many cells are kept in each piece. It's
// none if there's no room to shift by a block.
fn room_to_shift(size: Length, block: Length, least: Length) -> (Size, Size)? {
  // A piece is never under the smallest tile, and its place is inside the grid.
  claim if result is some((room, kept)) { kept >= least and room + kept <= size }

  spare = min(size / 4, size - least.round_up(block))
  if spare < block { return none }
  room = min(longest_shift, spare / block) * block
  (room, (size - room) / block * block)
}

// Keeps the sample's first columns or rows, and rolls them so that they start at `distance`. Every
// such piece has the same size and the same values, so an operation that uses its size, its mean or
// its maximum isn't affected. Leaving some out keeps the piece's place inside the grid.
fn run_rolled<T: Cell, U: Cell, E>(
  sample: Grid<T>,
  axis: Axis,
  kept: Size,
  distance: Size,
  operation: fn(Grid<T>, Place) -> Grid<U> fails E,
) -> Grid<U> fails Problem | E {
  piece = match axis {
    :x => Grid<T>.filled_by(kept, sample.height, (x, y) => sample.at((x + distance) % kept, y))
    :y => Grid<T>.filled_by(sample.width, kept, (x, y) => sample.at(x, (y + distance) % kept))
  }

  (x, y) = offset(axis, distance)
  run_piece(piece, Place { x, y, grid_width: sample.width, grid_height: sample.height }, operation)
}

// Lists the cells that differ, from start to end along the axis.
fn changes<U: Cell>(
  unshifted: Grid<U>,
  shifted: Grid<U>,
  axis: Axis,
  distance: Size,
  start: Size,
  end: Size,
  tolerance: Tolerance,
) -> List<Point> {
  (dx, dy) = offset(axis, distance)
  var changed = List<Point>()
  for y in 0..unshifted.height {
    for x in 0..unshifted.width {
      if start <= along(axis, x, y) < end
          and differs(unshifted.at(x, y), shifted.at(x - dx, y - dy), tolerance) {
        changed.push(Point { x, y })
      }
    }
  }

  changed
}

fn along(axis: Axis, x: Int, y: Int) -> Int {
  if axis is :x { x } else { y }
}

fn offset(axis: Axis, distance: Size) -> (Int, Int) {
  match axis {
    :x => (distance, 0)
    :y => (0, distance)
  }
}
