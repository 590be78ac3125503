// Answers that can mislead a user, as the limits in README.md describe them.
import seams { Block, Border, Edge, Grid, Length, Tiler }
import /src/examples { below_second_highest, land, pool }
import ./helpers { examined, tiler_of }

fn with_edges(tiler: Tiler<Int>, edges: Edge<Int>) -> Tiler<Int> {
  Tiler { ..tiler, x_edges: edges, y_edges: edges }
}

fn land_with_peak(size: Length) -> Grid<Int> {
  var sample = land(size, size)
  sample.paste(30, 30, Grid.filled(4, 4, 200))
  sample
}

test "a global operation passes if every tile sees its feature, and fails on a larger sample" {
  set_time_limit(120s)

  cramped = examined([land_with_peak(64)], tiler_of(31), below_second_highest)
  expect cramped.is_enough() and cramped.signs == [:hidden_influence]

  roomy = examined([land_with_peak(128)], tiler_of(31), below_second_highest)
  expect not roomy.is_enough() and roomy.signs == [:unexplained]
  expect roomy.recommended is none and roomy.remedy is none
}

test "a global operation passes on a roomy sample that has its feature everywhere" {
  set_time_limit(120s)

  plain = land()
  sample = Grid<Int>.filled_by(64, 64, (x, y) => {
    if x % 8 == 3 and y % 8 == 3 { 200 } else { plain.at(x, y) }
  })

  report = examined([sample], tiler_of(12), below_second_highest)
  expect report.is_enough() and report.signs == [:hidden_influence]
}

// The least of the 5 x 5 cells around each cell, repeating the nearest beyond the edge.
fn erode(grid: Grid<Int>) -> Grid<Int> {
  Grid.filled_by(grid.width, grid.height, (x, y) => {
    var least = grid.at(x, y)
    for dy in -2..=2 {
      for dx in -2..=2 { least = min(least, grid.nearest(x + dx, y + dy)) }
    }

    least
  })
}

test "a made-up sample misses an erosion's wrong padding, and a sample of 1s shows it" {
  set_time_limit(120s)

  disc = Grid<Int>.filled_by(64, 64, (x, y) => Int((x - 32).pow(2) + (y - 32).pow(2) <= 400))
  tiler = with_edges(tiler_of(2), :constant(0))
  expect examined([disc], tiler, erode).is_enough()

  report = examined([disc, Grid<Int>.filled(64, 64, 1)], tiler, erode)
  expect not report.is_enough() and report.signs == [:wrong_edges]
  expect report.remedy == with_edges(tiler_of(2), :nearest)
  trials = report.trials.filter(trial => trial.sample == 1)
  expect not trials.is_empty()
  for trial in trials {
    expect trial.errors.wrong_count() == 496 and trial.errors.count(:outer_edge) == 496
  }
}

test "wrong padding is unexplained on a sample that isn't whole blocks" {
  set_time_limit(120s)

  clipped = tiler_of(8, block: 8)
  report = examined([land(60, 60)], with_edges(clipped, :constant(0)), grid => pool(grid, 8, 8))
  expect not report.is_enough() and report.recommended == Border {}
  expect report.signs == [:unexplained]
  for trial in report.trials {
    expect trial.errors.wrong_count() == 464 and trial.errors.count(:elsewhere) == 464
  }

  expect examined([land(60, 60)], clipped, grid => pool(grid, 8, 8)).is_enough()
}

fn add_long_ramp(grid: Grid<Int>) -> Grid<Int> {
  Grid.filled_by(grid.width, grid.height, (x, y) => grid.at(x, y) + x % 32)
}

test "a period over 16 blocks gets no period and no remedy, until the block is larger" {
  set_time_limit(120s)

  by_cells = examined([land(256, 64)], tiler_of(0), add_long_ramp)
  expect not by_cells.is_enough() and by_cells.remedy is none
  expect by_cells.signs is [:position_dependence(shift)]
    and shift.axis == :x
    and shift.period is none

  tiler = Tiler { ..tiler_of(0), block: Block { width: 2 } }
  by_pairs = examined([land(256, 64)], tiler, add_long_ramp)
  expect by_pairs.signs is [:position_dependence(found)] and found.axis == :x and found.period == 32
  expect by_pairs.remedy == Tiler { ..tiler, block: Block { width: 32 } }
}
