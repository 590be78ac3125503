// Tilers with a smallest tile, for operations that can't take a thin piece.
import seams { Block, Border, Grid, Length, Options, TileSize, Tiler, Tiling, examine }
import /src/examples {
  add_column, box, box_sum, land, net, noise, pool, subtract_from_max, transpose, wrapping_sum,
}
import ./helpers { Padding, TooThin, check_size, examined, tiler_of }

fn wide(grid: Grid<Int>) -> Grid<Int> { box(grid, 3) }

test "a tiling of the user's own gives the whole result if no tile is under the smallest" {
  tiling = Tiling { widths: [7, 57], heights: [64] }
  expect seams.run_tiled(land(), tiling, tiler_of(3, smallest: 7), (grid, _) => {
    check_size(grid, TileSize { width: 7, height: 7 })
    wide(grid)
  }) == wide(land())
}

test "a tiling with a tile under the smallest is refused, and the operation isn't called" {
  tiling =
    each(Tiling { widths: [6, 58], heights: [64] }, Tiling { widths: [64], heights: [58, 6] })
  var calls = 0
  expect seams.run_tiled(land(), tiling, tiler_of(3, smallest: 7), (grid, _) => {
    calls += 1
    wide(grid)
  }) fails :tile_too_small

  expect calls == 0
}

test "a sample that's under the smallest tile is refused, and the operation isn't called" {
  var calls = 0
  expect examine([land(), each(land(6, 64), land(64, 6))], tiler_of(3, smallest: 7), (grid, _) => {
    calls += 1
    wide(grid)
  }) fails :sample_under_smallest_tile(1)

  expect calls == 0
}

test "a filter that needs its whole window passes, in strips as thin as that" {
  report = examined([land()], tiler_of(3, smallest: 7), wide)
  expect report.is_enough() and report.signs == [] and report.recommended == Border.all(3)
  expect report.reach == Border.all(3) and report.needs_corners
  expect report.summary().contains("; smallest tile 7 x 7")
  for trial in report.trials {
    expect (trial.tiling.widths + trial.tiling.heights).all(length => length >= 7)
  }

  strips: List<Length> = [7, 7, 7, 7, 7, 7, 7, 7, 8]
  expect report.trials.any(trial => trial.tiling.widths == strips)
  expect report.trials.any(trial => trial.tiling.heights == strips)
}

test "without a smallest tile, an operation's failure on a thin piece ends the call" {
  expect examine([land()], Tiler<Int> { border: Border.all(3) }, (grid, _) => {
    check_size(grid, TileSize { width: 7, height: 7 })
    wide(grid)
  }) fails TooThin { .. }
}

test "with a smallest tile, a narrow border is found, and its errors are put down to seams" {
  report = examined([land()], tiler_of(each(0, 2), smallest: 7), wide)
  expect not report.is_enough() and report.recommended == Border.all(3)
  expect report.signs == [:narrow_border(Border.all(3))]
  expect report.count(:seam) > 0
    and report.count(:outer_edge) == 0
    and report.count(:elsewhere) == 0
}

// Adds up the cells within 3 in a cell's own row or column.
fn plus(grid: Grid<Int>) -> Grid<Int> {
  across = box_sum(grid, Border { left: 3, right: 3 })
  down = box_sum(grid, Border { up: 3, down: 3 })
  Grid.filled_by(grid.width, grid.height, (x, y) => across.at(x, y) + down.at(x, y) - grid.at(x, y))
}

test "the run block by block keeps to the smallest tile, and so does a remedy" {
  tiler = Tiler { ..tiler_of(3, smallest: 7), borrows_corners: false }
  right = examined([land()], tiler, plus)
  expect right.is_enough() and right.reach == Border.all(3) and not right.needs_corners

  wrong = examined([land()], tiler, wide)
  expect not wrong.is_enough()
    and wrong.signs == [:missing_corners]
    and wrong.remedy == tiler_of(3, smallest: 7)
}

test "a signal has a smallest tile on one axis" {
  border = Border { left: 5, right: 5 }
  tiler = Tiler<Int> { border, smallest_tile: TileSize { width: 11 } }
  report = examined([land(200, 1)], tiler, grid => box_sum(grid, border))
  expect report.is_enough() and report.recommended == border
  expect report.trials.any(trial => trial.tiling.widths == List<Length>.filled(17, 11) + [13])
}

test "strips that hold the smallest tile are whole blocks too" {
  tiler = Tiler { ..tiler_of(8, smallest: 12), block: Block { width: 4, height: 4 } }
  report = examined([land()], tiler, net)
  expect report.is_enough()
    and report.reach == Border.all(5)
    and report.recommended == Border.all(8)
  expect report.trials.any(trial => trial.tiling.widths == [12, 12, 12, 12, 16])
}

test "a remedy with a block keeps the smallest tile, even if that isn't whole blocks" {
  tiler = tiler_of(8, smallest: 10)
  expect examined([land()], tiler, net).remedy
    == Tiler { ..tiler, block: Block { width: 4, height: 4 } }
}

test "position dependence is found with a smallest tile" {
  report = examined([land()], tiler_of(0, smallest: 7), add_column)
  expect not report.is_enough() and report.recommended is none and report.remedy is none
  expect report.signs is [:position_dependence(shift)] and shift.axis == :x and shift.period is none
}

test "shifting a sample that's hardly larger than the smallest tile doesn't cut it under that" {
  report =
    examined([land(each(7..10), each(7, 8)), land(32, 32)], tiler_of(0, smallest: 7), add_column)
  expect report.signs is [:position_dependence(shift)] and shift.axis == :x and shift.period is none
}

test "a pattern doesn't pass because all the shifted seams were joined away" {
  tiler = Tiler<Int> {
    border: Border {},
    block: Block { height: 2 },
    smallest_tile: TileSize { width: 4 },
  }

  report = examined([land(12, 8)], tiler, grid => pool(grid, 2, 2), Options { uneven_tilings: 0 })
  expect report.recommended is none and not report.is_enough()
}

type Fault = looks_around | pools | adds_column | wraps | is_global
type Least = Int where 1 <= it <= 6
type Short = Int where 1 <= it <= 3
type Few = Int where 0 <= it <= 2
type Spare = Int where 0 <= it <= 10

fn Fault.run(self, grid: Grid<Int>) -> Grid<Int> {
  match self {
    :looks_around => box_sum(grid, Border.all(1))
    :pools => pool(grid, 2, 2)
    :adds_column => add_column(grid)
    :wraps => wrapping_sum(grid)
    :is_global => subtract_from_max(grid)
  }
}

test "no piece is under the smallest tile whatever goes wrong, and what's offered is right" (
  fault: Fault,
  least: [Least; 2],
  lengths: [Short; 2],
  sides: [Few; 4],
  spare: [Spare; 4],
  paddings: [Padding; 2],
  borrows_corners: Bool,
  seed: Int,
) {
  set_time_limit(120s)

  tiler = Tiler<Int> {
    border: Border { left: sides[0], right: sides[1], up: sides[2], down: sides[3] },
    x_edges: paddings[0].edge(),
    y_edges: paddings[1].edge(),
    borrows_corners,
    block: Block { width: lengths[0], height: lengths[1] },
    smallest_tile: TileSize { width: least[0], height: least[1] },
  }

  // The first has room for the border and for two places to cut. The second may be a single tile.
  (width, height) = (2 * (least[0] + lengths[0] + 1), 2 * (least[1] + lengths[1] + 1))
  samples = [
    noise(width + spare[0], height + spare[1], seed),
    noise(least[0] + spare[2], least[1] + spare[3]),
  ]

  options = Options<Int> { random_probes: 0, uneven_tilings: 1, probes_flat_grids: false, seed }
  report = examined(samples, tiler, grid => fault.run(grid), options) catch :untested_border(_)
      | :samples_too_small(_) {
    // A wide border can pass a few thick strips by luck, where no border would really do. It's then
    // refused, as too wide for any one sample or for its strips.
    splits_pools = fault == :pools and lengths.any(length => length % 2 == 1)
    expect (fault == :is_global or splits_pools) and tiler.smallest_tile != TileSize {}
    return
  }

  working = report.recommended.map(border => Tiler { ..tiler, border }) else report.remedy
  if working is some(found) {
    expect found.smallest_tile == tiler.smallest_tile

    // It's right on a grid that it wasn't examined on, with a seam between every two blocks.
    fresh = noise(24, 24, 77)
    blocks = Tiling.regular(24, 24, found.block.width, found.block.height)
    any_size = Tiler { ..found, smallest_tile: TileSize {} }
    expect seams.run_tiled(fresh, blocks, any_size, (grid, _) => fault.run(grid))
      == fault.run(fresh)
  } else {
    expect not report.is_enough() and not report.signs.is_empty()
  }
}

// Adds up each cell and the `reach` on its right, mirroring past the piece's edge.
fn mirrored_sum(grid: Grid<Int>, reach: Size) -> Grid<Int> {
  lap = max(2 * grid.width - 2, 1)
  Grid.filled_by(grid.width, grid.height, (x, y) => {
    var sum = 0
    for at in x..=x + reach {
      sum += grid.at(if at < grid.width { at } else { min(at % lap, lap - at % lap) }, y)
    }

    sum
  })
}

fn looks_right() -> Tiler<Int> {
  Tiler { border: Border { right: 10 }, smallest_tile: TileSize { width: 7 } }
}

test "a sum that mirrors needs a left border, though only the thinnest last tile shows that" {
  set_time_limit(120s)

  report = examined([land(1000, 64)], looks_right(), grid => mirrored_sum(grid, 10))
  needed = Border { left: 4, right: 10 }
  expect not report.is_enough() and report.recommended == needed
  expect report.trials.any(trial => trial.tiling.widths.last() == 7)
  expect report.worst_trial()?.errors.wrong_count() == 252
  expect report.trials.all(trial => trial.errors.count(:seam_at_edge) == trial.errors.wrong_count())

  mended = Tiler { ..looks_right(), border: needed }
  expect examined([land(1000, 64)], mended, grid => mirrored_sum(grid, 10)).is_enough()
}

test "a mirrored sum's need for a left border is found with any seed" {
  set_time_limit(120s)

  options = Options<Int> { seed: each(1..=20) }
  report = examined([land(1000, 1)], looks_right(), grid => mirrored_sum(grid, 10), options)
  expect not report.is_enough() and report.trials.any(trial => trial.tiling.widths.last() == 7)
}

type Reach = Int where 2 <= it <= 9

test "what's recommended for a sum that mirrors is right wherever its sample may be cut" (
  reach: Reach,
  least: Least,
  length: Short,
  is_turned: Bool,
  seed: Int,
) {
  set_time_limit(120s)

  across = Tiler<Int> {
    border: Border { right: reach },
    block: Block { width: length },
    smallest_tile: TileSize { width: least },
  }

  down = Tiler<Int> {
    border: Border { down: reach },
    block: Block { height: length },
    smallest_tile: TileSize { height: least },
  }

  size = 50 + seed.floor_mod(12)
  (sample, tiler) = if is_turned { (noise(1, size), down) } else { (noise(size, 1), across) }
  options = Options<Int> { random_probes: 0, uneven_tilings: 1, probes_flat_grids: false, seed }
  report = examined([sample], tiler, grid => mirrored_along(grid, reach, is_turned), options)

  found = Tiler { ..tiler, border: report.recommended else panic("some border works") }
  for at in least.round_up(length)..=size - least by length {
    cut: List<Length> = [at, size - at]
    tiling = if is_turned {
      Tiling { widths: [1], heights: cut }
    } else {
      Tiling { widths: cut, heights: [1] }
    }

    expect seams.run_tiled(
      sample,
      tiling,
      found,
      (grid, _) => mirrored_along(grid, reach, is_turned),
    ) == mirrored_along(sample, reach, is_turned)
  }
}

fn mirrored_along(grid: Grid<Int>, reach: Size, is_turned: Bool) -> Grid<Int> {
  if is_turned {
    transpose(mirrored_sum(transpose(grid), reach))
  } else {
    mirrored_sum(grid, reach)
  }
}
