// Whether the samples are large enough to test a border, going by their sizes alone.
import seams {
  Block, Border, Grid, Length, Options, Problem, Sign, TileSize, Tiler, Tiling, examine,
}
import /src/examples { add_column, add_stripes, box, box_sum, land, net, noise, pool, pool_8 }
import ./helpers { examined, periods, tiler_of }

// A border of b takes one sample that's 2b + 2 cells across, on both axes.

test "samples that can't test the border are refused" {
  tiler = Tiler<Int> { border: Border.all(3) }
  expect examine(List<Grid<Int>>(), tiler, (grid, _) => grid) fails :no_samples
  expect examine([noise(8, 7)], tiler, (grid, _) => grid) fails :samples_too_small(Border {
    left: 3,
    right: 3,
    up: 2,
    down: 2,
  })

  expect examine([noise(8, 8)], tiler, (grid, _) => grid).is_enough()
}

test "a wide sample and a tall one don't add up to a large one" {
  // A box needs its corners, but a row and a column have none to show that.
  lines = [noise(10, 1), noise(1, 8)]
  tiler = Tiler<Int> { border: Border.all(each(0, 1)), borrows_corners: false }
  expect examine(lines, tiler, (grid, _) => box_sum(grid, Border.all(1))) fails :samples_too_small(
    Border { left: 4, right: 4, up: 0, down: 0 }
  )

  report = examine(lines[..] + [noise(4, 4)], tiler, (grid, _) => box_sum(grid, Border.all(1)))
  expect report.recommended is none and report.remedy == Tiler<Int> { border: Border.all(1) }
}

test "a border on one axis needs no sample that's large on both" {
  tiler = Tiler<Int> { border: Border { up: 2 } }
  expect examine([noise(10, 1), noise(1, 8)], tiler, (grid, _) => box_sum(grid, tiler.border))
    .is_enough()
}

// With blocks of k, it takes 2b + 2k.

test "a sample takes two blocks more than twice the border, even if that's 0" {
  expect examined([land(15, 16)], tiler_of(0, block: 8), pool_8) fails :samples_too_small(_)
  expect examined([land(16, 15)], tiler_of(0, block: 8), pool_8) fails :samples_too_small(_)
  expect examined([land(23, 24)], tiler_of(8, block: 4), net) fails :samples_too_small(Border {
    left: 7,
    right: 7,
    up: 8,
    down: 8,
  })
}

test "an axis whose block is 1 still needs no size for a border of 0" {
  tiler = Tiler<Int> { border: Border {}, block: Block { width: 8 } }
  expect examined([land(16, 1)], tiler, grid => pool(grid, 8, 1)).is_enough()
}

expect examined([land(24, 24)], tiler_of(8, block: 4), net).is_enough()

test "a right tiler passes on a sample that can't test whole blocks" {
  expect examined([land(18, 18)], tiler_of(1, block: 8), grid => box(grid)).recommended
    == Border.all(1)
}

test "a wrong tiler gets nothing on a sample that can test the reach, but not whole blocks" {
  report = examined([land(24, 24)], tiler_of(0, block: 8), grid => box(grid))
  expect report.recommended is none and report.remedy is none
  expect not report.is_enough()
  expect report.signs == [:narrow_border(Border.all(1)), :untested_blocks(Border.all(8))]
  expect report.summary().lines().last()
    == "Untested blocks: in whole blocks the reach is left 8, right 8, up 8, down 8, "
      + "and it takes a larger sample to test that."
}

test "blocks aren't called untested if the sample can test them, or the tiler is right" {
  larger = examined([land(32, 32)], tiler_of(0, block: 8), grid => box(grid))
  expect larger.recommended == Border.all(8) and larger.signs == [:narrow_border(Border.all(8))]

  right = examined([land(24, 24)], tiler_of(1, block: 8), grid => box(grid))
  expect right.is_enough() and right.signs == []
}

test "blocks are called untested beside other signs, but not if the reach can't be tested either" {
  tiler = Tiler { ..tiler_of(1, block: 8), borrows_corners: false }
  cornerless = examined([land(24, 24)], tiler, grid => box(grid))
  expect cornerless.signs == [:missing_corners, :untested_blocks(Border.all(8))]

  looks = Border { left: 5, up: 1 }
  far = examined([land(24, 24)], tiler_of(0, block: 8), grid => box_sum(grid, looks))
  expect far.signs is [:global_dependence(_)]
}

test "errors are still unexplained if one sample can test the whole blocks on both axes" {
  (samples, last): (List<Grid<Int>>, Sign) = each(
    ([land(24, 24), land(32, 32)], :unexplained),
    ([land(32, 24), land(24, 32)], :untested_blocks(Border.all(8))),
  )

  report = examine(samples, tiler_of(1, block: 8), (grid, _) => {
    sums = box(grid)
    Grid<Int>.filled_by(grid.width, grid.height, (x, y) => sums.at(x, y) + grid.width)
  })

  expect report.signs == [last]
}

test "a block that no one sample can test isn't offered, and the call isn't refused" {
  // Only a square sample can test it with its border. The others can't even test it with none.
  samples = each([land(64, 7), land(7, 64)], [land(64, 8), land(8, 64)])
  report = examine(samples, tiler_of(0), (grid, _) => pool(box(grid), 4, 4))
  expect periods(report) == [(:x, 4), (:y, 4)] and report.remedy is none
}

// With a smallest tile, it also takes two places for a seam. With only one, a pattern that's tied
// to the piece can pass by fitting it.

test "samples with no room for a seam are refused, since any operation would pass on them" {
  samples: List<Grid<Int>> =
    each([land(7, 7)], [land(13, 64)], [land(64, 13)], [land(13, 64), land(64, 13)])
  expect examined(samples, tiler_of(0, smallest: 7), add_column) fails :too_few_cuts
}

test "two places for a seam each way are enough, and smaller samples are welcome beside them" {
  samples = [land(15, 15), land(14, 14), land(7, 7)]
  expect examined(samples, tiler_of(3, smallest: 7), grid => box(grid, 3)).is_enough()
  expect examined(samples, tiler_of(0, smallest: 7), grid => box(grid, 3)).signs
    == [:narrow_border(Border.all(3))]
  expect examined(samples, tiler_of(0, smallest: 7), add_column).signs is [:position_dependence(_)]
}

test "a block that leaves under two places for a seam isn't offered" {
  // With blocks of 4, the first two places are 12 and 16, and the second needs a sample of 25.
  (width, block): (Length, Block?) =
    each((20, none), (21, none), (24, none), (25, Block { width: 4 }))
  report = examined([land(width, 19)], tiler_of(0, smallest: 9), grid => add_stripes(grid))
  expect not report.is_enough() and report.remedy?.block == block
}

test "a pattern doesn't pass because it happens to fit the only seam that there's room for" {
  expect examined(
    [land(16, 20)],
    tiler_of(0, smallest: 8),
    grid => add_stripes(grid),
  ) fails :too_few_cuts
  expect not examined([land(each(17..34), 17)], tiler_of(0, smallest: 8), grid => add_stripes(grid))
    .is_enough()
}

fn deep(grid: Grid<Int>) -> Grid<Int> { box(pool(box(grid, 9), 8, 8), 8) }

fn ramp(grid: Grid<Int>) -> Grid<Int> {
  Grid.filled_by(grid.width, grid.height, (x, y) => grid.at(x, y) + x % 16)
}

test "a pooling network doesn't pass with a smallest tile of half the sample" {
  expect examined([land()], tiler_of(24, smallest: 32), deep) fails :too_few_cuts
}

test "a ramp doesn't pass because its period fits the only seam" {
  expect examined([land(30, 30)], tiler_of(0, block: 8, smallest: 12), ramp) fails :too_few_cuts
}

test "no remedy is offered from a sample with one place for a seam" {
  expect examined(
    [land(14, 24)],
    tiler_of(1, smallest: 7),
    grid => pool(box(grid, 4), 2, 2),
  ) fails :too_few_cuts
}

test "errors aren't called unexplained where there's no room to show any" {
  expect examined(
    [land()],
    tiler_of(0, smallest: 32),
    grid => pool(grid, 32, 32),
  ) fails :too_few_cuts
}

test "a right tiler needs a second place for a seam too" {
  expect examined(
    [land(14, 14)],
    tiler_of(3, smallest: 7),
    grid => box(grid, 3),
  ) fails :too_few_cuts
  expect examined([land(15, 15)], tiler_of(3, smallest: 7), grid => box(grid, 3)).is_enough()
}

test "two places for a seam show a pooling network and a ramp failing" {
  set_time_limit(120s)

  network = examined([land(65, 65)], tiler_of(24, smallest: 32), deep)
  expect not network.is_enough() and network.recommended is none

  ramped = examined([land(36, 36)], tiler_of(0, block: 8, smallest: 12), ramp)
  expect not ramped.is_enough() and ramped.recommended is none
}

test "one place for a seam is enough if the smallest tile is no longer than the block" {
  expect examined(
    [land(16, 16)],
    tiler_of(0, block: 8, smallest: each(7, 8)),
    grid => pool(grid, 8, 8),
  ).is_enough()
}

test "the sample that has two places for a seam has to be the one that tests the border" {
  tiler = Tiler<Int> { border: Border { up: 3 }, smallest_tile: TileSize { width: 7 } }
  expect examine([land(14, 8), land(15, 7)], tiler, (grid, _) => grid) fails :too_few_cuts
}

expect "{Problem.too_few_cuts}".contains("needs two places for a seam")

type Period = Int where 2 <= it <= 8
type Least = Int where 4 <= it <= 9
type Short = Int where 1 <= it <= 3
type Few = Int where 0 <= it <= 3

fn blur_and_stripe(grid: Grid<Int>, radius: Size, period: Length) -> Grid<Int> {
  sums = box_sum(grid, Border { left: radius, right: radius })
  Grid.filled_by(grid.width, grid.height, (x, y) => sums.at(x, y) + x % period)
}

test "whatever passes on a cramped sample is right wherever a larger grid may be cut" (
  period: Period,
  radius: Few,
  least: Least,
  length: Short,
  left: Few,
  seed: Int,
) {
  set_time_limit(120s)

  tiler = Tiler<Int> {
    border: Border { left },
    block: Block { width: length },
    smallest_tile: TileSize { width: least },
  }

  // These have from one place for a seam to three.
  first = least.round_up(length)
  sample = noise(first + least + each(0..=2) * length, 2, seed)
  options = Options<Int> { random_probes: 0, uneven_tilings: 0, probes_flat_grids: false }
  report = examine(
    [sample],
    tiler,
    (grid, _) => blur_and_stripe(grid, radius, period),
    options,
  ) catch e {
    expect e is :too_few_cuts | :samples_too_small(_) | :untested_border(_)
    return
  }

  found = report.recommended.map(border => Tiler { ..tiler, border }) else report.remedy else return
  larger = noise(48, 2, 77)
  for at in least.round_up(found.block.width)..=48 - least by found.block.width {
    tiling = Tiling { widths: [at, 48 - at], heights: [2] }
    expect seams.run_tiled(
      larger,
      tiling,
      found,
      (grid, _) => blur_and_stripe(grid, radius, period),
    ) == blur_and_stripe(larger, radius, period)
  }
}
