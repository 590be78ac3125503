// Samples and operations that the tests share.
import random
import ./border { Border }
import ./grid { Grid, Length }

pub fn noise(width: Length, height: Length, seed: Int = 1) -> Grid<Int> {
  var rng = random.new(seed)
  Grid.filled_by(width, height, (_, _) => rng.between(1, 1_000_000))
}

// Adds up a box around each cell, and repeats the nearest cell beyond the edge.
pub fn box_sum(grid: Grid<Int>, box: Border) -> Grid<Int> {
  Grid.filled_by(grid.width, grid.height, (x, y) => {
    var sum = 0
    for dy in -box.up..=box.down {
      for dx in -box.left..=box.right { sum += grid.nearest(x + dx, y + dy) }
    }

    sum
  })
}

// Adds up the square within this radius. It sums one axis at a time, since some are wide.
pub fn box(grid: Grid<Int>, radius: Size = 1) -> Grid<Int> {
  rows = box_sum(grid, Border { left: radius, right: radius })
  box_sum(rows, Border { up: radius, down: radius })
}

// Depends on where a cell is in its piece, and on nothing near it.
pub fn add_stripes(grid: Grid<Int>, first_column: Int = 0) -> Grid<Int> {
  Grid.filled_by(grid.width, grid.height, (x, y) => grid.at(x, y) + (first_column + x).floor_mod(4))
}

pub fn add_column(grid: Grid<Int>) -> Grid<Int> {
  Grid.filled_by(grid.width, grid.height, (x, y) => grid.at(x, y) + x)
}

pub fn clear_odd_columns(grid: Grid<Int>, first_column: Int = 0) -> Grid<Int> {
  Grid.filled_by(grid.width, grid.height, (x, y) => {
    if (first_column + x).floor_mod(2) == 1 { 0 } else { grid.at(x, y) }
  })
}

// Adds up a cell and its four neighbors.
pub fn cross_sum(grid: Grid<Int>) -> Grid<Int> {
  Grid.filled_by(grid.width, grid.height, (x, y) => {
    [(0, 0), (-1, 0), (1, 0), (0, -1), (0, 1)].sum(((dx, dy)) => grid.nearest(x + dx, y + dy))
  })
}

// Adds each cell to the one on its left, on a map whose left and right edges are joined.
pub fn wrapping_sum(grid: Grid<Int>) -> Grid<Int> {
  Grid.filled_by(grid.width, grid.height, (x, y) => {
    grid.at(x, y) + grid.at((x - 1).floor_mod(grid.width), y)
  })
}

pub fn subtract_from_max(grid: Grid<Int>) -> Grid<Int> {
  highest = grid.cells.max() else panic("a grid has a cell")
  Grid.filled_by(grid.width, grid.height, (x, y) => highest - grid.at(x, y))
}

// It's global, but with a few ties for the highest, no one disturbance shows that.
pub fn below_second_highest(grid: Grid<Int>) -> Grid<Int> {
  var highest = Int.min_value(), second = Int.min_value()
  for cell in grid.cells {
    (highest, second) = (max(highest, cell), max(second, min(highest, cell)))
  }

  level = if grid.cells.size == 1 { highest } else { second }
  Grid.filled_by(grid.width, grid.height, (x, y) => level - grid.at(x, y))
}

// Multiples of 10, with no blank edge.
pub fn tens() -> Grid<Int> {
  Grid.filled_by(32, 32, (x, y) => 10 * ((x * x + 3 * y) % 10))
}

// Too small to test any border, and the only one of these with a 7.
pub fn tiny() -> Grid<Int> {
  Grid.of_cells(3, 3, [10, 20, 30, 40, 50, 60, 70, 80, 7]) else panic("it has nine cells")
}

pub fn land(width: Length = 64, height: Length = 64) -> Grid<Int> {
  Grid.filled_by(width, height, (x, y) => (7 * x * x + 13 * y * y + 5 * x * y + x) % 101)
}

// Puts a 200 and a 201 in these columns of the first row. No one disturbance makes such a pair.
pub fn with_pair(take grid: Grid<Int>, first: Int, second: Int) -> Grid<Int> {
  var sample = take grid
  sample.set(first, 0, 200)
  sample.set(second, 0, 201)
  sample
}

// Gives each cell the sum of its block, with the blocks counted from the piece's first cell. It
// repeats the nearest cell beyond the edge.
pub fn pool(grid: Grid<Int>, width: Length, height: Length) -> Grid<Int> {
  (columns, rows) = (grid.width.ceil_div(width), grid.height.ceil_div(height))
  sums = Grid<Int>.filled_by(columns, rows, (column, row) => {
    var sum = 0
    for dy in 0..height {
      for dx in 0..width { sum += grid.nearest(column * width + dx, row * height + dy) }
    }

    sum
  })

  Grid.filled_by(grid.width, grid.height, (x, y) => sums.at(x / width, y / height))
}

pub fn pool_8(grid: Grid<Int>) -> Grid<Int> { pool(grid, 8, 8) }

// A small pooling network.
pub fn net(grid: Grid<Int>) -> Grid<Int> { box(pool(box(grid), 4, 4)) }

// Marks each 2 that has a 1 at this offset.
pub fn find_pairs(grid: Grid<Int>, dx: Int, dy: Int) -> Grid<Bool> {
  Grid.filled_by(
    grid.width,
    grid.height,
    (x, y) => grid.at(x, y) == 2 and grid.get(x + dx, y + dy) == 1,
  )
}

// Turns a 7 into an 8 if there's an 8 at any of these offsets from it.
pub fn spread(grid: Grid<Int>, offsets: [(Int, Int)]) -> Grid<Int> {
  Grid.filled_by(grid.width, grid.height, (x, y) => {
    is_caught = grid.at(x, y) == 7 and offsets.any(((dx, dy)) => grid.get(x + dx, y + dy) == 8)
    if is_caught { 8 } else { grid.at(x, y) }
  })
}

// Puts a 7 at (x, y), and an 8 at each of the offsets from it.
pub fn with_feature(take grid: Grid<Int>, x: Int, y: Int, offsets: [(Int, Int)]) -> Grid<Int> {
  var sample = take grid
  sample.set(x, y, 7)
  for (dx, dy) in offsets { sample.set(x + dx, y + dy, 8) }
  sample
}

pub fn transpose(grid: Grid<Int>) -> Grid<Int> {
  Grid.filled_by(grid.height, grid.width, (x, y) => grid.at(y, x))
}

// The mean of the 11 x 11 cells around each cell, rounded down, with opposite edges joined.
pub fn wrapping_mean(grid: Grid<Int>) -> Grid<Int> {
  rows = Grid<Int>.filled_by(grid.width, grid.height, (x, y) => {
    var sum = 0
    for dx in -5..=5 { sum += grid.at((x + dx).floor_mod(grid.width), y) }
    sum
  })

  Grid.filled_by(grid.width, grid.height, (x, y) => {
    var sum = 0
    for dy in -5..=5 { sum += rows.at(x, (y + dy).floor_mod(grid.height)) }
    sum.floor_div(121)
  })
}
