// Samples whose margins are blank, as an object on black is.
import seams { Border, Edge, Grid, Tiler, examine }
import /src/examples { box_sum }

fn shape() -> Grid<Int> {
  Grid.filled_by(64, 64, (x, y) => {
    if 4 <= x <= 19 and 4 <= y <= 19 { 1 + (x * x + 3 * y) % 9 } else { 0 }
  })
}

fn box(grid: Grid<Int>) -> Grid<Int> { box_sum(grid, Border.all(1)) }

fn padded_with(edges: Edge<Int>) -> Tiler<Int> {
  Tiler { border: Border.all(1), x_edges: edges, y_edges: edges }
}

fn clear_odd_columns(grid: Grid<Int>, first_column: Int = 0) -> Grid<Int> {
  Grid.filled_by(grid.width, grid.height, (x, y) => {
    if (first_column + x).floor_mod(2) == 1 { 0 } else { grid.at(x, y) }
  })
}

test "blank margins don't hide wrong padding" {
  set_time_limit(120s)

  report = examine([shape()], padded_with(each(:constant(0), :wrap)), (grid, _) => box(grid))
  expect not report.is_enough() and report.signs == [:wrong_edges]
  expect report.recommended is none and report.remedy == padded_with(:nearest)
  for trial in report.trials {
    expect (trial.errors.wrong_count() > 0) == (trial.sample == 1)
    expect trial.errors.count(:outer_edge) == trial.errors.wrong_count()
  }
}

test "blank margins don't make a wide border a cure for stripes" {
  set_time_limit(120s)

  tiler = Tiler<Int> { border: Border.all(each(24, 0)) }
  report = examine([shape()], tiler, (grid, _) => clear_odd_columns(grid))
  expect not report.is_enough() and report.recommended is none and report.remedy is none
  expect report.signs is [:position_dependence(shift)] and shift.axis == :x and shift.period == 2
}

test "stripes that go by their place need no border" {
  tiler = Tiler<Int> { border: Border {} }
  report = examine([shape()], tiler, (grid, place) => clear_odd_columns(grid, place.x))
  expect report.is_enough() and report.recommended == Border {}
}
