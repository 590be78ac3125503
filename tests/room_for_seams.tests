// With only one place for a seam, a pattern that's tied to the piece can pass by fitting it.
import seams { Block, Border, Grid, Length, Options, Problem, TileSize, Tiler, Tiling, examine }
import /src/examples { box, box_sum, land, noise, pool }
import ./helpers { examined, tiler_of }

fn deep(grid: Grid<Int>) -> Grid<Int> { box(pool(box(grid, 9), 8, 8), 8) }

fn ramp(grid: Grid<Int>) -> Grid<Int> {
  Grid.filled_by(grid.width, grid.height, (x, y) => grid.at(x, y) + x % 16)
}

test "a pooling network doesn't pass with a smallest tile of half the sample" {
  expect examined([land()], tiler_of(24, smallest: 32), deep) fails :too_few_cuts
}

test "a ramp doesn't pass because its period fits the only seam" {
  expect examined([land(30, 30)], tiler_of(0, block: 8, smallest: 12), ramp) fails :too_few_cuts
}

test "no remedy is offered from a sample with one place for a seam" {
  expect examined(
    [land(14, 24)],
    tiler_of(1, smallest: 7),
    grid => pool(box(grid, 4), 2, 2),
  ) fails :too_few_cuts
}

test "errors aren't called unexplained where there's no room to show any" {
  expect examined(
    [land()],
    tiler_of(0, smallest: 32),
    grid => pool(grid, 32, 32),
  ) fails :too_few_cuts
}

test "a right tiler needs a second place for a seam too" {
  expect examined(
    [land(14, 14)],
    tiler_of(3, smallest: 7),
    grid => box(grid, 3),
  ) fails :too_few_cuts
  expect examined([land(15, 15)], tiler_of(3, smallest: 7), grid => box(grid, 3)).is_enough()
}

test "two places for a seam show a pooling network and a ramp failing" {
  set_time_limit(120s)

  network = examined([land(65, 65)], tiler_of(24, smallest: 32), deep)
  expect not network.is_enough() and network.recommended is none

  ramped = examined([land(36, 36)], tiler_of(0, block: 8, smallest: 12), ramp)
  expect not ramped.is_enough() and ramped.recommended is none
}

test "one place for a seam is enough if the smallest tile is no longer than the block" {
  expect examined(
    [land(16, 16)],
    tiler_of(0, block: 8, smallest: each(7, 8)),
    grid => pool(grid, 8, 8),
  ).is_enough()
}

test "the sample that has two places for a seam has to be the one that tests the border" {
  tiler = Tiler<Int> { border: Border { up: 3 }, smallest_tile: TileSize { width: 7 } }
  expect examine([land(14, 8), land(15, 7)], tiler, (grid, _) => grid) fails :too_few_cuts
}

expect "{Problem.too_few_cuts}".contains("needs two places for a seam")

type Period = Int where 2 <= it <= 8
type Least = Int where 4 <= it <= 9
type Short = Int where 1 <= it <= 3
type Few = Int where 0 <= it <= 3

fn blur_and_stripe(grid: Grid<Int>, radius: Size, period: Length) -> Grid<Int> {
  sums = box_sum(grid, Border { left: radius, right: radius })
  Grid.filled_by(grid.width, grid.height, (x, y) => sums.at(x, y) + x % period)
}

test "whatever passes on a cramped sample is right wherever a larger grid may be cut" (
  period: Period,
  radius: Few,
  least: Least,
  length: Short,
  left: Few,
  seed: Int,
) {
  set_time_limit(120s)

  tiler = Tiler<Int> {
    border: Border { left },
    block: Block { width: length },
    smallest_tile: TileSize { width: least },
  }

  // These have from one place for a seam to three.
  first = least.round_up(length)
  sample = noise(first + least + each(0..=2) * length, 2, seed)
  options = Options<Int> { random_probes: 0, uneven_tilings: 0, probes_flat_grids: false }
  report = examine(
    [sample],
    tiler,
    (grid, _) => blur_and_stripe(grid, radius, period),
    options,
  ) catch e {
    expect e is :too_few_cuts | :samples_too_small(_) | :untested_border(_)
    return
  }

  found = report.recommended.map(border => Tiler { ..tiler, border }) else report.remedy else return
  larger = noise(48, 2, 77)
  for at in least.round_up(found.block.width)..=48 - least by found.block.width {
    tiling = Tiling { widths: [at, 48 - at], heights: [2] }
    expect seams.run_tiled(
      larger,
      tiling,
      found,
      (grid, _) => blur_and_stripe(grid, radius, period),
    ) == blur_and_stripe(larger, radius, period)
  }
}
