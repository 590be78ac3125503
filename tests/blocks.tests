// Tilers that cut only between blocks, as those for pooling networks and block codecs do.
import seams { Block, Border, Grid, Length, Options, Place, Report, Tiler, Tiling, examine }
import /src/examples { land, net, pool }

fn tiler_of(border: Size, block: Length) -> Tiler<Int> {
  Tiler { border: Border.all(border), block: Block { width: block, height: block } }
}

data Misaligned { place: Place, width: Int, height: Int }

// Examines an operation that fails unless its piece is on the tiler's blocks. That's promised only
// for a border of whole blocks, and the size only along an axis where the sample is whole blocks.
fn examined(
  sample: Grid<Int>,
  tiler: Tiler<Int>,
  operation: fn(Grid<Int>) -> Grid<Int>,
  options: Options<Int> = Options {},
) -> Report<Int> {
  Block { width, height } = tiler.block
  Border { left, right, up, down } = tiler.border
  is_promised = left % width == 0 and right % width == 0 and up % height == 0 and down % height == 0
  examine([sample], tiler, (grid, place) => {
    is_aligned = place.x % width == 0
      and place.y % height == 0
      and (grid.width % width == 0 or sample.width % width != 0)
      and (grid.height % height == 0 or sample.height % height != 0)
    if is_promised and not is_aligned {
      fail Misaligned { place, width: grid.width, height: grid.height }
    }

    operation(grid)
  }, options)
}

test "a tiling of the user's own gives the whole result if it cuts between blocks" {
  tiling = Tiling { widths: [28, 36], heights: [64] }
  expect seams.run_tiled(land(), tiling, tiler_of(8, 4), (grid, _) => net(grid)) == net(land())
}

test "one that cuts through a block is refused, and the operation isn't called" {
  tiling = each(
    Tiling { widths: [30, 34], heights: [64] },
    Tiling { widths: [64], heights: [4, 2, 2, 56] },
  )

  var calls = 0
  expect seams.run_tiled(land(), tiling, tiler_of(8, 4), (grid, _) => {
    calls += 1
    net(grid)
  }) fails :tiling_splits_block

  expect calls == 0
}

test "the last block may be cut short, and each axis has its own length" {
  tiler = Tiler<Int> { border: Border {}, block: Block { width: 4, height: 3 } }
  tiling = Tiling { widths: [8, 1], heights: [3, 5] }
  expect seams.run_tiled(land(9, 8), tiling, tiler, (grid, _) => grid) == land(9, 8)
}

fn pool_8(grid: Grid<Int>) -> Grid<Int> { pool(grid, 8, 8) }

test "pooling by the tiler's block needs no border, with corners or without" {
  (width, height) = each((64, 64), (61, 50), (16, 16))
  tiler = Tiler { ..tiler_of(0, 8), borrows_corners: each(true, false) }
  report = examined(land(width, height), tiler, pool_8)
  expect report.is_enough() and report.signs == [] and report.recommended == Border {}
  expect report.reach == Border {} and not report.needs_corners
  for trial in report.trials {
    expect trial.tiling.tiles()
      .all(tile => tile.columns.start % 8 == 0 and tile.rows.start % 8 == 0)
  }
}

test "a sample takes two blocks more than twice the border, even if that's 0" {
  expect examined(land(15, 16), tiler_of(0, 8), pool_8) fails :samples_too_small(_)
  expect examined(land(16, 15), tiler_of(0, 8), pool_8) fails :samples_too_small(_)
  expect examined(land(23, 24), tiler_of(8, 4), net) fails :samples_too_small(Border {
    left: 7,
    right: 7,
    up: 8,
    down: 8,
  })
}

test "an axis whose block is 1 still needs no size for a border of 0" {
  tiler = Tiler<Int> { border: Border {}, block: Block { width: 8 } }
  expect examined(land(16, 1), tiler, grid => pool(grid, 8, 1)).is_enough()
}
