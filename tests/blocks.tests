// Tilers that cut only between blocks, as those for pooling networks and block codecs do.
import seams { Block, Border, Grid, Options, Report, Sign, Tiler, Tiling, examine }
import /src/examples { box, box_sum, clear_odd_columns, land, net, noise, pool, pool_8 }
import ./helpers { Padding, examined, periods, tiler_of }

test "a tiling of the user's own gives the whole result if it cuts between blocks" {
  tiling = Tiling { widths: [28, 36], heights: [64] }
  expect seams.run_tiled(land(), tiling, tiler_of(8, block: 4), (grid, _) => net(grid))
    == net(land())
}

test "a tiling that cuts through a block is refused, and the operation isn't called" {
  tiling = each(
    Tiling { widths: [30, 34], heights: [64] },
    Tiling { widths: [64], heights: [4, 2, 2, 56] },
  )

  var calls = 0
  expect seams.run_tiled(land(), tiling, tiler_of(8, block: 4), (grid, _) => {
    calls += 1
    net(grid)
  }) fails :tiling_splits_block

  expect calls == 0
}

test "the last block may be cut short, and each axis has its own length" {
  tiler = Tiler<Int> { border: Border {}, block: Block { width: 4, height: 3 } }
  tiling = Tiling { widths: [8, 1], heights: [3, 5] }
  expect seams.run_tiled(land(9, 8), tiling, tiler, (grid, _) => grid) == land(9, 8)
}

test "pooling by the tiler's block needs no border, with corners or without" {
  (width, height) = each((64, 64), (61, 50), (16, 16))
  tiler = Tiler { ..tiler_of(0, block: 8), borrows_corners: each(true, false) }
  report = examined([land(width, height)], tiler, pool_8)
  expect report.is_enough() and report.signs == [] and report.recommended == Border {}
  expect report.reach == Border {} and not report.needs_corners
  for trial in report.trials {
    expect trial.tiling.tiles()
      .all(tile => tile.columns.start % 8 == 0 and tile.rows.start % 8 == 0)
  }
}

test "a network that's tiled on its blocks passes" {
  set_time_limit(120s)

  options = Options<Int> { random_probes: each(24, 0) }
  report = examined([land()], tiler_of(each(8, 12), block: 4), net, options)
  expect report.is_enough() and report.signs == [] and report.recommended == Border.all(8)
  expect report.reach == Border.all(5) and report.needs_corners
  for trial in report.trials {
    expect (trial.tiling.widths + trial.tiling.heights).all(length => length % 4 == 0)
  }

  expect report.trials.any(trial => trial.tiling.widths.size == 16)
  expect report.trials.any(trial => trial.tiling.heights.size == 16)
}

test "a border can be too narrow, split blocks or do both" {
  set_time_limit(120s)

  (border, signs): (Size, List<Sign>) = each(
    (4, [:narrow_border(Border.all(8))]),
    (6, [:narrow_border(Border.all(8)), :splits_blocks]),
    (10, [:splits_blocks]),
    (3, [:narrow_border(Border.all(8))]),
  )

  report = examined([land()], tiler_of(border, block: 4), net)
  expect not report.is_enough() and report.recommended == Border.all(8) and report.signs == signs
}

test "whole blocks are recommended, but no side is wider than a right tiler's" {
  (border, recommended) = each(
    (Border.all(1), Border.all(1)),
    (Border.all(10), Border.all(8)),
    (Border { left: 1, right: 10, up: 16, down: 7 }, Border { left: 1, right: 8, up: 8, down: 7 }),
  )

  tiler = Tiler { ..tiler_of(0, block: 8), border }
  report = examined([land()], tiler, grid => box(grid), Options { random_probes: 0 })
  expect report.reach == Border.all(1) and report.needs_corners
  expect report.is_enough() and report.recommended == recommended and report.signs == []
}

test "a wrong tiler is recommended whole blocks on every side, and that isn't hidden influence" {
  border = each(Border {}, Border { ..Border.all(1), up: 0 })
  tiler = Tiler { ..tiler_of(0, block: 8), border }
  report = examined([land()], tiler, grid => box(grid), Options { random_probes: 0 })
  expect report.reach == Border.all(1) and report.needs_corners
  expect not report.is_enough() and report.recommended == Border.all(8)
  expect report.signs == [:narrow_border(Border.all(8))]
}

test "a remedy keeps the block, and has whole blocks even if the user's border would do" {
  tiler = Tiler {
    ..tiler_of(1, block: 4),
    x_edges: :constant(0),
    borrows_corners: each(true, false),
  }

  expect examined([land(16, 16)], tiler, grid => box(grid)).remedy
    == Tiler { ..tiler_of(4, block: 4), x_edges: :nearest }
}

// NET, but its boxes wrap around the piece.
fn wrapping_net(grid: Grid<Int>) -> Grid<Int> { wrapping_box(pool(wrapping_box(grid), 4, 4)) }

fn wrapping_box(grid: Grid<Int>) -> Grid<Int> {
  Grid.filled_by(grid.width, grid.height, (x, y) => {
    var sum = 0
    for dy in -1..=1 {
      for dx in -1..=1 {
        sum += grid.at((x + dx).floor_mod(grid.width), (y + dy).floor_mod(grid.height))
      }
    }

    sum
  })
}

test "a network that wraps needs a tiler that does" {
  set_time_limit(120s)

  torus = Tiler { ..tiler_of(8, block: 4), x_edges: :wrap, y_edges: :wrap }
  right = examined([land()], torus, wrapping_net)
  expect right.is_enough() and right.reach == Border.all(5)

  clipped = examined([land()], tiler_of(8, block: 4), wrapping_net)
  expect not clipped.is_enough() and clipped.remedy == torus
  expect clipped.signs == [:wrong_edges, :wraps_around(:x), :wraps_around(:y)]
}

test "a border that only the tilings show a need for is found in whole blocks, and is hidden" {
  // A 2 looks for a 1 that's five to its left, which is two blocks away.
  signal = Grid<Int>.filled_by(40, 1, (x, _) => if x == 12 { 2 } else { Int(x == 7) })
  options = Options<Int> { random_probes: 0, probes_flat_grids: false, makes_up_samples: false }
  (left, needed) = each((0, 8), (4, 8), (6, 6), (16, 8))
  tiler = Tiler<Int> { border: Border { left }, block: Block { width: 4 } }
  report = examined([signal], tiler, grid => {
    Grid<Int>.filled_by(
      grid.width,
      1,
      (x, y) => Int(grid.at(x, y) == 2 and grid.get(x - 5, y) == 1),
    )
  }, options)

  expect report.reach == Border {} and report.recommended == Border { left: needed }
  expect report.is_enough() == (left >= 5) and report.signs.last() == :hidden_influence
}

test "a narrow border's errors are all put down to seams" {
  report = examined([land()], tiler_of(4, block: 4), net)
  expect report.count(:seam) > 0
    and report.count(:outer_edge) == 0
    and report.count(:elsewhere) == 0
}

fn other_signs(report: Report<Int>) -> List<Sign> {
  report.signs.filter(sign => sign is not :position_dependence(_))
}

test "a network's periods are offered as its block" {
  report = examined([land()], tiler_of(8), net)
  expect not report.is_enough()
    and report.recommended is none
    and report.remedy == tiler_of(8, block: 4)
  expect periods(report) == [(:x, 4), (:y, 4)] and other_signs(report) == []
  expect report.reach == Border.all(5)
  expect report.trials.any(trial => trial.tiling.widths.size == 64)
}

test "other edges are tried with a remedy's block if the user's don't work" {
  set_time_limit(120s)

  report =
    examined([land()], Tiler { ..tiler_of(8), x_edges: :constant(0), y_edges: :constant(0) }, net)
  expect report.recommended is none and other_signs(report) == [:wrong_edges]
  expect report.remedy == Tiler { ..tiler_of(8, block: 4), x_edges: :reflect, y_edges: :reflect }
}

test "corners and edges that wrap are tried with a remedy's block" {
  tiler = Tiler { ..tiler_of(4), borrows_corners: false }
  report = examined([land(48, 48)], tiler, wrapping_net)
  expect report.remedy == Tiler { ..tiler_of(8, block: 4), x_edges: :wrap, y_edges: :wrap }
  expect other_signs(report) == [
    :narrow_border(Border.all(8)),
    :missing_corners,
    :wrong_edges,
    :wraps_around(:x),
    :wraps_around(:y),
  ]
}

test "the signs go by the remedy's block, and the reach and the zones by the user's" {
  tiler = Tiler { ..tiler_of(0), borrows_corners: each(true, false) }
  report = examined([land()], tiler, pool_8)
  expect report.reach == Border.all(7) and report.needs_corners and report.recommended is none
  expect report.remedy == Tiler { ..tiler, block: Block { width: 8, height: 8 } }
  expect periods(report) == [(:x, 8), (:y, 8)] and other_signs(report) == []

  // With the remedy's border of 0 as the reach, every wrong cell would be elsewhere.
  expect report.count(:seam) > 0
}

test "an axis that doesn't depend on position keeps the user's block" {
  (border, height) = (each(0, 24), each(1, 4))
  tiler = Tiler<Int> { border: Border.all(border), block: Block { height } }
  report = examined([land()], tiler, grid => clear_odd_columns(grid))
  expect not report.is_enough() and report.recommended is none
  expect report.remedy == Tiler<Int> { border: Border {}, block: Block { width: 2, height } }
}

test "a block that's too small is offered a larger one" {
  report = examined([land()], tiler_of(0, block: 4), pool_8)
  expect not report.is_enough() and report.reach == Border.all(4)
  expect periods(report) == [(:x, 8), (:y, 8)] and report.remedy == tiler_of(0, block: 8)

  tiler = Tiler<Int> { border: Border {}, block: Block { width: 16 } }
  runs = examined([land(256, 4)], tiler, grid => pool(grid, 32, 1))
  expect not runs.is_enough() and periods(runs) == [(:x, 32)]
  expect runs.remedy == Tiler { ..tiler, block: Block { width: 32 } }
}

test "no block is offered unless each axis that depends on position has a period" {
  report = examined([land(32, 32)], tiler_of(0), grid => {
    Grid<Int>.filled_by(grid.width, grid.height, (x, y) => grid.at(x, y) + x % 2 + y)
  })

  expect periods(report) == [(:x, 2), (:y, none)] and report.remedy is none
}

test "a remedy covers an influence that only the probes for the user's block saw" {
  // Only a -1 at (35, 32) changes a cell in another block. That's a corner of the user's middle
  // block, but isn't a corner of the remedy's, nor on its diagonal.
  options = Options<Int> { random_probes: 0, extra_values: [-1], probes_flat_grids: false }
  tiler = Tiler<Int> { border: Border {}, block: Block { width: 4, height: 4 } }
  report = examine([land()], tiler, (grid, place) => {
    pooled = pool_8(grid)
    Grid<Int>.filled_by(grid.width, grid.height, (x, y) => {
      pooled.at(x, y) + Int(place.x + x == 44 and place.y + y == 32 and grid.get(x - 9, y) == -1)
    })
  }, options)

  expect report.reach.left == 9
  expect report.remedy == Tiler { ..tiler_of(0, block: 8), border: Border { left: 8 } }
}

type Few = Int where 0 <= it <= 1
type Short = Int where 1 <= it <= 3
type Spare = Int where 0 <= it <= 12

// Whether the tiler is right with each block as a tile, on a grid that it wasn't examined on.
fn is_right_elsewhere(
  like: Grid<Int>,
  tiler: Tiler<Int>,
  operation: fn(Grid<Int>) -> Grid<Int>,
) -> Bool {
  fresh = noise(like.width, like.height, 77)
  tiling = Tiling.regular(fresh.width, fresh.height, tiler.block.width, tiler.block.height)
  seams.run_tiled(fresh, tiling, tiler, (grid, _) => operation(grid)) == operation(fresh)
}

test "pieces stay on the blocks whatever goes wrong, and what's offered is whole blocks and right" (
  lengths: [Short; 2],
  pooled: [Short; 2],
  looks: [Few; 4],
  sides: [Few; 4],
  spare: [Spare; 2],
  paddings: [Padding; 2],
  borrows_corners: Bool,
  seed: Int,
) {
  set_time_limit(120s)

  block = Block { width: lengths[0], height: lengths[1] }
  border = Border {
    left: sides[0] * block.width,
    right: sides[1] * block.width,
    up: sides[2] * block.height,
    down: sides[3] * block.height,
  }

  tiler = Tiler<Int> {
    border,
    x_edges: paddings[0].edge(),
    y_edges: paddings[1].edge(),
    borrows_corners,
    block,
  }

  near = Border { left: looks[0], right: looks[1], up: looks[2], down: looks[3] }
  sample = noise(4 * block.width + spare[0], 4 * block.height + spare[1], seed)
  options = Options<Int> { random_probes: 0, uneven_tilings: 1, probes_flat_grids: false, seed }
  report =
    examined([sample], tiler, grid => pool(box_sum(grid, near), pooled[0], pooled[1]), options)

  fits_pool = block.width % pooled[0] == 0 and block.height % pooled[1] == 0
  if fits_pool { expect periods(report) == [] }

  working = report.recommended.map(found => Tiler { ..tiler, border: found }) else report.remedy
  if working is some(found) {
    Block { width, height } = found.block
    expect width % block.width == 0 and height % block.height == 0
    expect found.border.left % width == 0 and found.border.right % width == 0
    expect found.border.up % height == 0 and found.border.down % height == 0
    expect is_right_elsewhere(
      sample,
      found,
      grid => pool(box_sum(grid, near), pooled[0], pooled[1]),
    )
  } else {
    expect not fits_pool
  }
}

test "a tiler without corners has to pass block by block" {
  // Only a 2 that's diagonally after a 1 counts, and the pair is across a corner that no trial has.
  sample = Grid<Int>.filled_by(32, 32, (x, y) => if x == 8 and y == 12 {
    2
  } else {
    Int(x == 7 and y == 11)
  })

  options = Options<Int> {
    random_probes: 0,
    uneven_tilings: 0,
    probes_flat_grids: false,
    makes_up_samples: false,
  }

  tiler = Tiler { ..tiler_of(4, block: 4), borrows_corners: false }
  report = examined([sample], tiler, grid => {
    Grid<Int>.filled_by(
      grid.width,
      grid.height,
      (x, y) => Int(grid.at(x, y) == 2 and grid.get(x - 1, y - 1) == 1),
    )
  }, options)

  expect report.worst_trial() is none and report.signs == [:missing_corners]
  expect report.remedy == Tiler { ..tiler_of(0, block: 4), border: Border { left: 4, up: 4 } }
}
