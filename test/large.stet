// Examines samples of 512 x 512 cells and a long signal, with a right tiler and with faults that
// make the search work hardest.
import random
import seams { Block, Border, Grid, TileSize, Tiler }

fn blur(grid: Grid<u8>) -> Grid<u8> {
  Grid.filled_by(grid.width, grid.height, (x, y) => {
    var sum = 0
    for dy in -1..=1 {
      for dx in -1..=1 { sum += grid.nearest(x + dx, y + dy) }
    }

    u8(sum / 9)
  })
}

fn add_stripes(grid: Grid<u8>) -> Grid<u8> {
  Grid.filled_by(grid.width, grid.height, (x, y) => grid.at(x, y) ^ u8(x % 8))
}

fn below_brightest(grid: Grid<u8>) -> Grid<u8> {
  brightest = grid.cells.max() else panic("a grid has a cell")
  Grid.filled_by(grid.width, grid.height, (x, y) => brightest - grid.at(x, y))
}

// Gives each cell the first of its block of 8 x 8.
fn subsample(grid: Grid<u8>) -> Grid<u8> {
  Grid.filled_by(grid.width, grid.height, (x, y) => grid.at(x - x % 8, y - y % 8))
}

fn main() -> u8 {
  var rng = random.new(1)
  image = Grid<u8>.filled_by(512, 512, (_, _) => u8(rng.below(256)))

  right = seams.examine([image], Tiler<u8> { border: Border.all(1) }, (grid, _) => blur(grid))
  Console.print(right.summary())
  if not right.is_enough() or right.recommended != Border.all(1) { return 1 }

  padded = Tiler<u8> { border: Border.all(1), x_edges: :constant(0) }
  wrong = seams.examine([image], padded, (grid, _) => blur(grid))
  Console.print(wrong.summary())
  if wrong.signs != [:wrong_edges] or wrong.count(:seam) > 0 { return 1 }

  striped = seams.examine([image], right.tiler, (grid, _) => add_stripes(blur(grid)))
  Console.print(striped.summary())
  if striped.signs is not [:narrow_border(_), :position_dependence(_)] { return 1 }
  on_blocks = Tiler<u8> {
    border: Border { left: 8, right: 8, up: 1, down: 1 },
    block: Block { width: 8 },
  }

  if striped.remedy != on_blocks { return 1 }

  // The second blur reads the first cell of the block before, and that one reads one farther.
  needed = Border { left: 16, right: 8, up: 16, down: 8 }
  codec = Tiler<u8> { border: needed, block: Block { width: 8, height: 8 } }
  blocky = seams.examine([image], codec, (grid, _) => blur(subsample(blur(grid))))
  Console.print(blocky.summary())
  if not blocky.is_enough() or blocky.recommended != needed { return 1 }

  // Every piece holds the smallest tile, even those that are shifted or cut to try a block.
  smallest_tile = TileSize { width: 50, height: 30 }
  thick = seams.examine([image], Tiler { ..right.tiler, smallest_tile }, (grid, _) => {
    if grid.width < 50 or grid.height < 30 { panic("a piece is too thin") }
    add_stripes(blur(grid))
  })

  Console.print(thick.summary())
  if thick.remedy != Tiler { ..on_blocks, smallest_tile } { return 1 }

  global = seams.examine([image], right.tiler, (grid, _) => below_brightest(grid))
  Console.print(global.summary())
  if global.signs is not [:global_dependence(_)] { return 1 }

  on_black = Grid<u8>.filled_by(512, 512, (x, y) => {
    if 32 <= x < 160 and 32 <= y < 160 { image.at(x, y) } else { 0 }
  })

  hidden = seams.examine([on_black], padded, (grid, _) => blur(grid))
  Console.print(hidden.summary())
  if hidden.signs != [:wrong_edges] or hidden.made_up.size != 1 { return 1 }

  // Wide borders pass on this signal itself, so the search has to reach the made-up one first.
  burst =
    Grid<u8>.filled_by(100_000, 1, (x, _) => if 5000 <= x < 30_000 { u8(1 + x % 9) } else { 0 })
  gated = seams.examine([burst], Tiler<u8> { border: Border {} }, (grid, _) => {
    Grid<u8>.filled_by(grid.width, 1, (x, y) => if x % 2 == 0 { grid.at(x, y) } else { 0 })
  })

  Console.print(gated.summary())
  if gated.signs is not [:position_dependence(_)] or gated.remedy?.block.width != 2 { return 1 }
  0
}
