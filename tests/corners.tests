// Tilers that borrow no corners, which also have to be right with each cell as a tile.
import seams { Border, Grid, Tiler, examine }
import /src/examples { box_sum, tens }

// Turns a 7 into an 8 if there's an 8 at any of these offsets from it.
fn spread(grid: Grid<Int>, offsets: [(Int, Int)]) -> Grid<Int> {
  Grid.filled_by(grid.width, grid.height, (x, y) => {
    is_caught = grid.at(x, y) == 7 and offsets.any(((dx, dy)) => grid.get(x + dx, y + dy) == 8)
    if is_caught { 8 } else { grid.at(x, y) }
  })
}

// Puts a 7 at (x, y), and an 8 at each of the offsets from it.
fn with_feature(take grid: Grid<Int>, x: Int, y: Int, offsets: [(Int, Int)]) -> Grid<Int> {
  var sample = take grid
  sample.set(x, y, 7)
  for (dx, dy) in offsets { sample.set(x + dx, y + dy, 8) }
  sample
}

test "a tiler isn't turned down because a narrower border fails cell by cell" {
  // Either neighbor will do, so only a cut on both sides at once goes wrong.
  offsets = [(-1, 0), (0, -1)]
  sample = with_feature(tens(), 21, 13, offsets)
  tiler = Tiler<Int> { border: Border.all(1), borrows_corners: false }
  report = examine([sample], tiler, (grid, _) => spread(grid, offsets))
  expect report.is_enough() and report.remedy is none and report.made_up.is_empty()
  expect report.signs == [:hidden_influence] and report.recommended == Border { up: 1 }
}

test "a box still needs its corners" {
  tiler = Tiler<Int> { border: Border.all(1), borrows_corners: false }
  report = examine([tens()], tiler, (grid, _) => box_sum(grid, Border.all(1)))
  expect not report.is_enough() and report.signs == [:missing_corners] and report.made_up.is_empty()
}
