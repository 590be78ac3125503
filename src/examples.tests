// Samples and operations that the tests share.
import random
import ./border { Border }
import ./grid { Grid, Length }

pub fn noise(width: Length, height: Length, seed: Int = 1) -> Grid<Int> {
  var rng = random.new(seed)
  Grid.filled_by(width, height, (_, _) => rng.between(1, 1_000_000))
}

// Adds up a box around each cell, and repeats the nearest cell beyond the edge.
pub fn box_sum(grid: Grid<Int>, box: Border) -> Grid<Int> {
  Grid.filled_by(grid.width, grid.height, (x, y) => {
    var sum = 0
    for dy in -box.up..=box.down {
      for dx in -box.left..=box.right { sum += grid.nearest(x + dx, y + dy) }
    }

    sum
  })
}

// Depends on where a cell is in its piece, and on nothing near it.
pub fn add_stripes(grid: Grid<Int>, first_column: Int = 0) -> Grid<Int> {
  Grid.filled_by(grid.width, grid.height, (x, y) => grid.at(x, y) + (first_column + x).floor_mod(4))
}
