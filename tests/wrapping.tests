// With edges that wrap, a border of half the sample shows each tile nearly all of it.
import seams { Border, Grid, Options, Tiler, examine }
import /src/examples { land, wrapping_mean }

fn torus(border: Size) -> Tiler<Int> {
  Tiler { border: Border.all(border), x_edges: :wrap, y_edges: :wrap }
}

// It's global, but with a few ties for the highest, no one disturbance shows that.
fn below_second_highest(grid: Grid<Int>) -> Grid<Int> {
  var highest = Int.min_value(), second = Int.min_value()
  for cell in grid.cells {
    (highest, second) = (max(highest, cell), max(second, min(highest, cell)))
  }

  level = if grid.cells.size == 1 { highest } else { second }
  Grid.filled_by(grid.width, grid.height, (x, y) => level - grid.at(x, y))
}

test "a global operation isn't approved, nor recommended or offered a border, by a tiler that wraps" {
  set_time_limit(120s)

  var sample = land()
  sample.paste(10, 10, Grid.filled(3, 3, 200))
  tiler = each(torus(31), torus(1), Tiler { ..torus(31), borrows_corners: false })
  expect examine([sample], tiler, (grid, _) => below_second_highest(grid)) fails :untested_border(
    Border { left: 30, right: 31, up: 30, down: 31 }
  )
}

test "a blur whose reach the tolerance hides still passes on a roomy sample" {
  set_time_limit(120s)

  options = Options<Int> { tolerance: 1.0 }
  report = examine([land()], torus(5), (grid, _) => wrapping_mean(grid), options)
  expect report.is_enough() and report.recommended == Border.all(5)
  expect report.signs == [:hidden_influence]
}

test "a border that the observed reach calls for takes no larger a sample if it wraps" {
  report = examine([land(12, 12)], torus(5), (grid, _) => wrapping_mean(grid))
  expect report.is_enough() and report.signs == []
}
