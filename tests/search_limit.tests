// With a tolerance, a global operation passes at some vast border, which would take minutes to
// find.
import seams { Border, Grid, Options, Tiler, examine }
import /src/examples { land }

data TooMuchWork {}

test "taking the mean off a long signal fails quickly, with a tolerance too" {
  set_time_limit(120s)

  cells = land(100_000, 1).cells.map(cell => F64(cell))
  signal = Grid<F64>.of_cells(100_000, 1, cells) else panic("it has that many cells")
  var work = 0
  report = examine(
    [signal],
    Tiler<F64> { border: Border {} },
    (grid, _) => {
      work += grid.width
      if work > 1000 * signal.width { fail TooMuchWork {} }
      mean = grid.cells.sum() / F64(grid.width)
      Grid<F64>.filled_by(grid.width, 1, (x, y) => grid.at(x, y) - mean)
    },
    Options<F64> { tolerance: 0.5 },
  )

  expect not report.is_enough() and report.recommended is none and report.remedy is none
  expect report.signs == [:unexplained]
}
