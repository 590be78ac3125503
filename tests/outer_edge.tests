// A cell that's right with no seams isn't put down to the outer edge alone, unless something wraps.
import seams { Block, Border, Grid, Report, Tiler, Zone, examine }
import /src/examples { box_sum, land, net, wrapping_mean }

// Each zone that has wrong cells, and how many.
fn zones(report: Report<Int>) -> List<(Zone, Int)> {
  Zone.all.map(zone => (zone, report.count(zone))).filter(((_, count)) => count > 0)
}

fn fours() -> Block { Block { width: 4, height: 4 } }

test "a network that's cut off its blocks has no errors at the outer edge" {
  set_time_limit(120s)

  tiler = Tiler<Int> { border: Border.all(8) }
  report = examine([land()], tiler, (grid, _) => net(grid))
  expect zones(report) == [(:elsewhere, 25_733)]
  expect report.signs is [:position_dependence(_), :position_dependence(_)]
  expect report.recommended is none and report.remedy == Tiler { ..tiler, block: fours() }
}

test "a network whose border splits its blocks has no errors at the outer edge" {
  set_time_limit(120s)

  tiler = Tiler<Int> { border: Border.all(10), block: fours() }
  report = examine([land()], tiler, (grid, _) => net(grid))
  expect zones(report) == [(:elsewhere, 35_252)] and report.signs == [:splits_blocks]
  expect report.recommended == Border.all(8) and report.remedy is none
}

test "wrong padding's errors are at the outer edge" {
  tiler = Tiler<Int> { border: Border.all(1), x_edges: :constant(0), y_edges: :constant(0) }
  report = examine([land()], tiler, (grid, _) => box_sum(grid, tiler.border))
  expect zones(report) == [(:outer_edge, 2772)]
}

test "a wrapping blur's errors are at the outer edge, though a single tile that clips has none" {
  set_time_limit(120s)

  report = examine([land()], Tiler<Int> { border: Border.all(5) }, (grid, _) => wrapping_mean(grid))
  expect zones(report) == [(:outer_edge, 8519)] and report.trials[0].errors.wrong_count() == 0
}

test "errors stay at the outer edge if influence wraps, even if only another block shows that" {
  // Each pair of rows takes the first one's cells from ten to the left, which is far for this
  // width.
  report = examine([land(32, 16)], Tiler<Int> { border: Border { left: 10 } }, (grid, _) => {
    Grid<Int>.filled_by(grid.width, grid.height, (x, y) => {
      grid.at((x - 10).floor_mod(grid.width), y - y % 2)
    })
  })

  expect report.signs.has(:wraps_around(:x)) and report.remedy?.block == Block { height: 2 }
  expect report.count(:outer_edge) > 0 and report.trials[0].errors.wrong_count() == 0
}
