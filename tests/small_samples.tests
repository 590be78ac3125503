// A border is never offered just because the samples that need it are too small to show it failing.
import seams { Border, Grid, Tiler, examine }
import /src/examples { box_sum, tens, tiny }

// Replaces each 7 by the cell at this offset, or by the nearest one to that.
fn replace_sevens(grid: Grid<Int>, dx: Int, dy: Int) -> Grid<Int> {
  Grid.filled_by(grid.width, grid.height, (x, y) => {
    if grid.at(x, y) == 7 { grid.nearest(x + dx, y + dy) } else { grid.at(x, y) }
  })
}

// The border that the call is refused for, or none if it gives a report.
fn refused_border(
  samples: [Grid<Int>],
  tiler: Tiler<Int>,
  operation: fn(Grid<Int>) -> Grid<Int>,
) -> Border? {
  _ = examine(samples, tiler, (grid, _) => operation(grid)) catch :untested_border(border) {
    return border
  }

  none
}

test "a border above that only a tiny sample needs is refused" {
  tiler = Tiler<Int> { border: Border {} }
  expect refused_border([tens(), tiny()], tiler, grid => replace_sevens(grid, 0, -2))
    == Border { up: 2 }
}

test "so is one in a remedy, though the user's own edges fail on the large sample" {
  tiler = Tiler<Int> { border: Border { left: 1 }, x_edges: :constant(0) }
  refused = refused_border([tens(), tiny()], tiler, grid => {
    box_sum(replace_sevens(grid, 0, -2), tiler.border)
  })

  expect refused == Border { left: 1, up: 2 }
}

test "a large sample's need on one side doesn't vouch for the opposite side" {
  // A 7 takes the first cell of its row, however far away that is.
  tiler = Tiler<Int> { border: Border.all(2) }
  refused = refused_border([tens(), tiny()], tiler, grid => {
    box_sum(replace_sevens(grid, -grid.width, 0), Border { right: 2 })
  })

  expect refused == Border { left: 2, right: 2 }
}
