// Tilers that cut only between blocks, as those for pooling networks and block codecs do.
import seams { Block, Border, Length, Tiler, Tiling }
import /src/examples { land, net }

fn tiler_of(border: Size, block: Length) -> Tiler<Int> {
  Tiler { border: Border.all(border), block: Block { width: block, height: block } }
}

test "a tiling of the user's own gives the whole result if it cuts between blocks" {
  tiling = Tiling { widths: [28, 36], heights: [64] }
  expect seams.run_tiled(land(), tiling, tiler_of(8, 4), (grid, _) => net(grid)) == net(land())
}

test "one that cuts through a block is refused, and the operation isn't called" {
  tiling = each(
    Tiling { widths: [30, 34], heights: [64] },
    Tiling { widths: [64], heights: [4, 2, 2, 56] },
  )

  var calls = 0
  expect seams.run_tiled(land(), tiling, tiler_of(8, 4), (grid, _) => {
    calls += 1
    net(grid)
  }) fails :tiling_splits_block

  expect calls == 0
}

test "the last block may be cut short, and each axis has its own length" {
  tiler = Tiler<Int> { border: Border {}, block: Block { width: 4, height: 3 } }
  tiling = Tiling { widths: [8, 1], heights: [3, 5] }
  expect seams.run_tiled(land(9, 8), tiling, tiler, (grid, _) => grid) == land(9, 8)
}
