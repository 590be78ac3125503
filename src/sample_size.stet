// Decides whether a sample can test a border, going by its size alone. Whether such a sample really
// needs that border is for vouching.stet.
import ./block { Block }
import ./border { Axis, Border }
import ./cell { Cell }
import ./grid { Grid, Length }
import ./problem { Problem }
import ./tiler { Tiler }
import ./tiling { TileSize }

// Refuses samples that are too small for the user's tiler, before the operation is given any.
pub fn check_samples<T: Cell>(samples: [Grid<T>], tiler: Tiler<T>) fails Problem {
  claim succeeds
    == (can_test_spec(samples, tiler)
      and every sample in samples { tiler.smallest_tile.fits_in(sample.width, sample.height) })

  if samples.is_empty() { fail :no_samples }
  thin = samples.find_where(sample => not tiler.smallest_tile.fits_in(sample.width, sample.height))
  if thin is some(index) { fail :sample_under_smallest_tile(index) }
  check_testable(samples, tiler)
}

// Refuses samples that can't test the tiler's border.
pub fn check_testable<T: Cell>(samples: [Grid<T>], tiler: Tiler<T>) fails Problem {
  claim succeeds == can_test_spec(samples, tiler)

  if can_test(samples, tiler) { return }
  if can_test(samples, Tiler { ..tiler, smallest_tile: TileSize {} }) { fail :too_few_cuts }

  largest = samples.find_max_by(sample => sample.cells.size) else fail :no_samples
  fail :samples_too_small(widest_testable(samples[largest..=largest], tiler.block))
}

// Whether some one sample can test all of the tiler's border. A wide sample and a tall one won't
// do, since neither could show what's needed from beyond its corners. Nor will one where the
// smallest tile, being longer than the block, leaves under two places for a seam. A pattern can fit
// just one.
pub fn can_test<T: Cell>(samples: [Grid<T>], tiler: Tiler<T>) -> Bool {
  claim result == can_test_spec(samples, tiler)

  Tiler { border, block, smallest_tile, .. } = tiler
  samples.any(sample => {
    has_room_for_border(sample.width, block.width, border.widest_along(:x))
      and has_room_for_border(sample.height, block.height, border.widest_along(:y))
      and has_room_for_seams(sample.width, block.width, smallest_tile.width)
      and has_room_for_seams(sample.height, block.height, smallest_tile.height)
  })
}

// The sizes that README.md gives. It shares no code with `can_test`, so a slip can't change both.
pub spec fn can_test_spec<T: Cell>(samples: [Grid<T>], tiler: Tiler<T>) -> Bool {
  Tiler { border, block, smallest_tile, .. } = tiler
  (across, down) = (max(border.left, border.right), max(border.up, border.down))
  TileSize { width, height } = smallest_tile
  any sample in samples {
    ((across == 0 and block.width == 1) or 2 * across + 2 * block.width <= sample.width)
      and ((down == 0 and block.height == 1) or 2 * down + 2 * block.height <= sample.height)
      and (width <= block.width
        or width.round_up(block.width) + block.width + width <= sample.width)
      and (height <= block.height
        or height.round_up(block.height) + block.height + height <= sample.height)
  }
}

// Whether an axis of this size is long enough to test a border of this width.
fn has_room_for_border(size: Length, block: Length, width: Size) -> Bool {
  (width == 0 and block == 1) or 2 * width + 2 * block <= size
}

// Whether an axis of this size has two places between blocks with `least` cells on each side. That
// isn't asked if a single block is a legal tile.
fn has_room_for_seams(size: Length, block: Length, least: Length) -> Bool {
  least <= block or size - least - least.round_up(block) >= block
}

// The widest border that these samples can put to the test, taking each axis by itself. Any
// operation passes once every tile sees the whole sample. Within this limit, the strips at opposite
// edges have no cell in common, unless they wrap or the smallest tile thickens them.
pub fn widest_testable<T: Cell>(samples: [Grid<T>], block: Block = Block {}) -> Border {
  claim result.left == result.right and result.up == result.down
  claim result.left == 0 or samples.any(sample => 2 * (result.left + block.width) <= sample.width)
  claim result.up == 0 or samples.any(sample => 2 * (result.up + block.height) <= sample.height)
  claim samples.all(
    sample => sample.width < 2 * (result.left + block.width + 1)
      and sample.height < 2 * (result.up + block.height + 1)
  )

  var across = 0, down = 0
  for sample in samples {
    across = max(across, widest_within(sample.width, block.width))
    down = max(down, widest_within(sample.height, block.height))
  }

  Border { left: across, right: across, up: down, down }
}

// The widest border that leaves the first and last strips of a sample this size no cell in common.
pub fn widest_within(size: Length, block: Length) -> Size { max(size / 2 - block, 0) }

// Whether the sample's first and last strips have no cell in common, with a border of this width
// along the axis. If they have, the border may pass just because every tile sees those cells.
pub fn keeps_strips_apart<T: Cell>(
  sample: Grid<T>,
  axis: Axis,
  width: Size,
  tiler: Tiler<T>,
) -> Bool {
  // It's never less than a sample needs to test that width, and with thin strips it's no more.
  claim if result {
    has_room_for_border(size_along(sample, axis), tiler.block.length(axis), width)
  }

  claim if tiler.smallest_tile.length(axis) == 1 and width > 0 {
    result == has_room_for_border(size_along(sample, axis), tiler.block.length(axis), width)
  }

  size = size_along(sample, axis)
  least = tiler.smallest_tile.length(axis)
  strip = least.round_up(tiler.block.length(axis))
  joined = if size % strip < least { size % strip } else { 0 }
  2 * width + 2 * strip + joined <= size
}

pub fn size_along<T: Cell>(sample: Grid<T>, axis: Axis) -> Length {
  if axis is :x { sample.width } else { sample.height }
}
