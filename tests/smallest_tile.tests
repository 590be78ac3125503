// Tilers with a smallest tile, for operations that can't take a thin piece.
import seams { Border, Grid, Length, TileSize, Tiler, Tiling, examine }
import /src/examples { box_sum, land }

fn tiler_of(border: Size, smallest: Length = 7) -> Tiler<Int> {
  Tiler {
    border: Border.all(border),
    smallest_tile: TileSize { width: smallest, height: smallest },
  }
}

data TooThin { width: Int, height: Int }

fn check_size(piece: Grid<Int>, least: TileSize) {
  if piece.width < least.width or piece.height < least.height {
    fail TooThin { width: piece.width, height: piece.height }
  }
}

fn wide(grid: Grid<Int>) -> Grid<Int> { box_sum(grid, Border.all(3)) }

test "a tiling of the user's own gives the whole result if no tile is under the smallest" {
  tiling = Tiling { widths: [7, 57], heights: [64] }
  expect seams.run_tiled(land(), tiling, tiler_of(3), (grid, _) => {
    check_size(grid, TileSize { width: 7, height: 7 })
    wide(grid)
  }) == wide(land())
}

test "one with such a tile is refused whatever its border, and the operation isn't called" {
  tiling =
    each(Tiling { widths: [6, 58], heights: [64] }, Tiling { widths: [64], heights: [58, 6] })
  var calls = 0
  expect seams.run_tiled(land(), tiling, tiler_of(3), (grid, _) => {
    calls += 1
    wide(grid)
  }) fails :tile_too_small

  expect calls == 0
}

test "so is a sample that's under the smallest tile" {
  var calls = 0
  expect examine([land(), each(land(6, 64), land(64, 6))], tiler_of(3), (grid, _) => {
    calls += 1
    wide(grid)
  }) fails :sample_under_smallest_tile(1)

  expect calls == 0
}
