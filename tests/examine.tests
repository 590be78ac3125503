// These see only what the package's users do.
import seams { Border, Cell, Grid, Options, Problem, Tiler, Tiling, examine }
import /src/examples { box_sum, cross_sum, find_pairs, land, noise, wrapping_sum }
import ./helpers { tiler_of }

type Radius = Int where 0 <= it <= 2

fn border_of(sides: [Radius; 4]) -> Border {
  Border { left: sides[0], right: sides[1], up: sides[2], down: sides[3] }
}

test "a border is enough for a box exactly when it covers it" (
  box_sides: [Radius; 4],
  sides: [Radius; 4],
  seed: Int,
) {
  (box, border) = (border_of(box_sides), border_of(sides))
  options = Options<Int> { random_probes: 2, uneven_tilings: 2, probes_flat_grids: false, seed }
  report = examine([noise(7, 6)], Tiler<Int> { border }, (grid, _) => box_sum(grid, box), options)
  expect report.reach == box and report.recommended == box
  expect report.is_enough() == border.covers(box)
  expect (report.worst_trial() is none) == border.covers(box)
  expect report.count(:outer_edge) == 0 and report.count(:elsewhere) == 0
}

test "every sample has its trials, whatever its shape" {
  samples = [noise(1, 1), noise(2, 9), noise(12, 1), noise(5, 5)]
  report = examine(samples, Tiler<Int> { border: Border.all(1) }, (grid, _) => cross_sum(grid))
  expect report.is_enough() and not report.needs_corners
  expect report.made_up.map(grid => (grid.width, grid.height)) == [(1, 1), (12, 1)]
  expect Set.of(report.trials.map(trial => trial.sample)).size == 6
  tried = samples[..] + report.made_up
  for trial in report.trials {
    expect trial.tiling.fits(tried[trial.sample].width, tried[trial.sample].height)
  }
}

test "the seed decides the uneven tilings" {
  tiler = Tiler<Int> { border: Border {} }
  [first, again, other] = [1, 1, 2].map(seed => {
    examine([noise(9, 8)], tiler, (grid, _) => grid, Options<Int> { seed }).trials
      .map(trial => trial.tiling)
  }) else panic("there are three seeds")

  expect first == again and first != other
}

test "the worst trial has the most wrong cells" {
  report = examine([noise(9, 8)], Tiler<Int> { border: Border {} }, (grid, _) => cross_sum(grid))
  expect report.worst_trial()?.errors.wrong_count() == 9 * 8
  expect report.trials.any(trial => 0 < trial.errors.wrong_count() < 9 * 8)
}

test "a border isn't enough just because the samples show no errors" {
  flat = Grid<Int>.filled(8, 8, 0)
  largest = Options<Int> { extra_values: [1], makes_up_samples: false }
  report = examine([flat], Tiler<Int> { border: Border {} }, (grid, _) => cross_sum(grid), largest)
  expect report.worst_trial() is none and not report.is_enough()
  expect report.recommended == Border.all(1)
}

test "a tiler that wraps needs only a narrow border for a map that does" {
  tiler = Tiler<Int> { border: Border.all(1), x_edges: :wrap }
  report = examine([noise(8, 8)], tiler, (grid, _) => wrapping_sum(grid))
  expect report.is_enough() and report.recommended == Border { left: 1 }
}

// Adds each cell to the one that's dx to its right and dy below it, with opposite edges joined.
fn add_around(grid: Grid<Int>, dx: Int, dy: Int) -> Grid<Int> {
  Grid.filled_by(grid.width, grid.height, (x, y) => {
    grid.at(x, y) + grid.at((x + dx).floor_mod(grid.width), (y + dy).floor_mod(grid.height))
  })
}

test "three to the left isn't taken for one to the right on a sample four wide" {
  tiler = Tiler<Int> { border: Border { left: 3 }, x_edges: :wrap }
  report = examine([noise(4, 2), noise(16, 2)], tiler, (grid, _) => add_around(grid, -3, 0))
  expect report.reach == Border { left: 3 }
  expect report.is_enough()
}

test "a cell that only a seam makes wrong isn't put down to the outer edge alone" {
  // The first column needs a corner from the far side, but only where a row of tiles starts.
  torus = Tiler<Int> {
    border: Border.all(1),
    x_edges: :wrap,
    y_edges: :wrap,
    borrows_corners: false,
  }

  trials = examine([noise(4, 4)], torus, (grid, _) => add_around(grid, -1, -1)).trials
  expect trials[0].errors.picture() == "E...\n....\n....\n...."
  expect trials[1].errors.picture() == "E.*.\n....\n*.+.\n...."
}

test "a cell whose border stops short of the padding, from a seam, isn't put down to the edge alone" {
  tiler = Tiler<Int> { border: Border { left: 1 }, x_edges: :wrap }
  trials = examine([noise(6, 1)], tiler, (grid, _) => add_around(grid, -2, 0)).trials
    .filter(trial => trial.sample == 0)
  expect trials[0].errors.picture() == "E....."
  expect trials.last()?.errors.picture() == "E*####"
}

type Step = Int where -3 <= it <= 3
type Small = Int where 1 <= it <= 7

test "an operation that wraps needs just what it reads, whatever the samples' sizes and order" (
  dx: Step,
  dy: Step,
  sizes: [(Small, Small); 2],
  position: Radius,
) {
  var samples = sizes.map(((width, height)) => noise(width, height))
  samples.insert(position, noise(8, 8))
  border = Border { left: max(-dx, 0), right: max(dx, 0), up: max(-dy, 0), down: max(dy, 0) }
  tiler = Tiler<Int> { border, x_edges: :wrap, y_edges: :wrap }
  options = Options<Int> { random_probes: 0, uneven_tilings: 0, probes_flat_grids: false }
  report = examine(samples, tiler, (grid, _) => add_around(grid, dx, dy), options)
  expect report.reach == border and report.recommended == border and report.is_enough()
}

// Each result fades by half for each cell to its right, and never quite ends.
fn fade(grid: Grid<F64>) -> Grid<F64> {
  var level = 0.0
  Grid.filled_by(grid.width, grid.height, (x, y) => {
    level = grid.at(x, y) + if x == 0 { 0.0 } else { level / 2.0 }
    level
  })
}

test "the tolerance decides how far a fading influence counts" {
  signal = Grid<F64>.filled_by(40, 1, (x, _) => if x % 7 == 0 { 0.0 } else { 1.0 })
  tiler = Tiler<F64> { border: Border { left: 4 } }
  expect examine([signal], tiler, (grid, _) => fade(grid)).recommended is none

  // One cell's influence is within 0.01 after 6 cells, but several of them add up for one more.
  report = examine([signal], tiler, (grid, _) => fade(grid), Options<F64> { tolerance: 0.01 })
  expect report.reach == Border { left: 6 } and report.recommended == Border { left: 7 }
  expect report.count(:elsewhere) == 0
}

data Wind { east: F64, north: F64 }

Wind is Cell {
  fn difference(self, other: Wind) -> F64 { (@east - other.east).hypot(@north - other.north) }
}

test "cells can be the user's own type, and the result can hold another" {
  winds = Grid<Wind>.filled_by(8, 8, (x, y) => Wind { east: F64(x * y % 5), north: F64(x) })
  report = examine([winds], Tiler<Wind> { border: Border.all(1) }, (grid, _) => {
    Grid<Bool>.filled_by(
      grid.width,
      grid.height,
      (x, y) => grid.nearest(x, y + 1).east > grid.at(x, y).east,
    )
  })

  expect report.recommended == Border { down: 1 }
}

data TooNarrow {}

test "the operation's own failure reaches the caller" {
  expect examine([noise(8, 8)], Tiler<Int> { border: Border {} }, (grid, _) => {
    if grid.width < 2 { fail TooNarrow {} }
    grid
  }) fails TooNarrow {}
}

test "an operation that changes the size of a tile alone is refused" {
  _ = examine([land(8, 8)], tiler_of(0), (_, _) => land(8, 8)) catch e {
    expect e is :size_changed(_, _)
    expect "{e}" == "the operation was given 4 x 4 cells and returned 8 x 8"
    return
  }

  panic("the call wasn't refused")
}

fn fives(width: Int, height: Int) -> Grid<Int> { Grid.filled(width, height, 5) }

test "the first refusal that applies is given, and the operation isn't called" {
  (samples, border, first): (List<Grid<Int>>, Size, Problem) = each(
    ([fives(14, 14), fives(6, 14)], 7, :sample_under_smallest_tile(1)),
    ([fives(14, 14)], 7, :samples_too_small(Border.all(6))),
    ([fives(14, 14)], 3, :too_few_cuts),
    ([fives(15, 15)], 3, :no_contrast),
  )

  var calls = 0
  _ = examine(samples, tiler_of(border, smallest: 7), (grid, _) => {
    calls += 1
    grid
  }) catch e {
    expect e == first and calls == 0
    return
  }

  panic("the call wasn't refused")
}

test "a tiling of the user's own can be run" {
  sample = noise(6, 4)
  tiling = Tiling { widths: [1, 5], heights: [3, 1] }
  tiled = seams.run_tiled(
    sample,
    tiling,
    Tiler<Int> { border: Border.all(1) },
    (grid, _) => cross_sum(grid),
  )
  expect tiled.cells == cross_sum(sample).cells

  sizes = seams.run_tiled(sample, tiling, Tiler<Int> { border: Border {} }, (grid, _) => {
    Grid<Int>.filled(grid.width, grid.height, grid.cells.size)
  })

  expect sizes.cells.chunks(6).map(row => row.map(size => "{size}").join(" "))
    == ["3 15 15 15 15 15", "3 15 15 15 15 15", "3 15 15 15 15 15", "1 5 5 5 5 5"]
}

type Inner = Int where 2 <= it <= 9
type Offset = Int where -2 <= it <= 2

test "a tiler without corners is approved just when no cut through a rare feature goes wrong" (
  x: Inner,
  y: Inner,
  dx: Offset,
  dy: Offset,
  makes_up_samples: Bool,
  seed: Int,
) {
  // The sample has one 2, and a 1 at the place where the operation looks for it.
  var sample = Grid<Int>.filled(12, 12, 0)
  sample.set(x + dx, y + dy, 1)
  sample.set(x, y, 2)
  tiler = Tiler<Int> { border: Border.all(2), borrows_corners: false }
  options = Options<Int> { random_probes: 0, probes_flat_grids: false, makes_up_samples, seed }

  report = examine([sample], tiler, (grid, _) => find_pairs(grid, dx, dy), options)

  var is_right = true
  for left in x..=x + 1 {
    for top in y..=y + 1 {
      tiling = Tiling { widths: [left, 12 - left], heights: [top, 12 - top] }
      tiled = seams.run_tiled(sample, tiling, tiler, (grid, _) => find_pairs(grid, dx, dy))
      if tiled.cells != find_pairs(sample, dx, dy).cells { is_right = false }
    }
  }

  expect report.is_enough() == is_right
  expect report.signs.has(:missing_corners) == not is_right
}
