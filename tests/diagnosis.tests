// Each test has an operation with a known fault, and expects just the signs of that fault.
import seams { Block, Border, Edge, Grid, Options, Report, Tiler, Tiling, examine }
import /src/examples {
  add_stripes, box_sum, cross_sum, noise, subtract_from_max, transpose, wrapping_sum,
}
import ./helpers { examined }

// Most of these tests use the same sample.
fn diagnosed(tiler: Tiler<Int>, operation: fn(Grid<Int>) -> Grid<Int>) -> Report<Int> {
  examined([noise(24, 16)], tiler, operation, Options<Int> { random_probes: 4 })
}

fn blur(grid: Grid<Int>) -> Grid<Int> { box_sum(grid, Border.all(2)) }

test "a tiler that's right shows no signs" {
  report = diagnosed(Tiler { border: Border.all(3), x_edges: :nearest }, blur)
  expect report.is_enough() and report.signs == [] and report.remedy is none
}

test "a narrow border is named, and leaves errors at seams and corners" {
  report = diagnosed(Tiler { border: Border.all(1) }, blur)
  expect report.signs == [:narrow_border(Border.all(2))]
  expect report.count(:seam) > 0 and report.count(:corner) > 0 and report.count(:outer_edge) == 0
}

test "padding that isn't the operation's is called wrong edges" {
  edge: Edge<Int> = each(:reflect, :mirror, :wrap, :constant(0))
  report = diagnosed(Tiler { border: Border.all(2), x_edges: edge }, blur)
  expect report.signs == [:wrong_edges] and report.recommended is none
  expect report.remedy == Tiler<Int> { border: Border.all(2), x_edges: :nearest }
  expect report.count(:outer_edge) > 0
  expect report.trials.all(trial => trial.errors.count(:outer_edge) == trial.errors.wrong_count())
}

test "padding once isn't the same as padding for each pass" {
  tiler = Tiler<Int> { border: Border.all(2), x_edges: :constant(0), y_edges: :constant(0) }
  report = diagnosed(tiler, grid => box_sum(box_sum(grid, Border { left: 1 }), Border { right: 1 }))
  expect report.signs == [:wrong_edges]
  expect report.remedy == Tiler<Int> { border: Border { left: 1, right: 1 } }
}

test "a map that wraps gets a remedy that wraps, if the tiler doesn't" {
  report = diagnosed(Tiler { border: Border.all(1) }, wrapping_sum)
  expect report.signs == [:wrong_edges, :wraps_around(:x)] and report.recommended is none
  expect report.remedy == Tiler<Int> { border: Border { left: 1 }, x_edges: :wrap }
  expect report.count(:outer_edge) > 0
  expect report.trials.all(trial => trial.errors.count(:outer_edge) == trial.errors.wrong_count())
}

test "an index that spills into the row before is said to wrap, and has no remedy" {
  report = diagnosed(Tiler { border: Border.all(1) }, grid => {
    Grid.filled_by(grid.width, grid.height, (x, y) => grid.cells[max(y * grid.width + x - 1, 0)])
  })

  expect report.signs == [:wrong_edges, :wraps_around(:x)] and report.remedy is none
}

test "one step of a cross needs no corners, but two do" {
  tiler = Tiler<Int> { border: Border.all(2), borrows_corners: false }
  expect diagnosed(tiler, cross_sum).is_enough()

  report = diagnosed(tiler, grid => cross_sum(cross_sum(grid)))
  expect report.signs == [:missing_corners] and report.needs_corners
  expect report.remedy == Tiler<Int> { border: Border.all(2) }
  expect report.count(:corner) > 0 and report.count(:seam) == 0 and report.count(:elsewhere) == 0
}

test "corners are missed even if no disturbance showed them" {
  // Only a 2 that's diagonally after a 1 counts, and the sample's one pair is never probed.
  sample = Grid<Int>.filled_by(8, 8, (x, y) => if x == y and 1 <= x <= 2 { x } else { 0 })
  tiler = Tiler<Int> { border: Border.all(1), borrows_corners: false }
  options = Options<Int> { random_probes: 0, probes_flat_grids: false, makes_up_samples: false }
  report = examine([sample], tiler, (grid, _) => {
    Grid<Bool>.filled_by(
      grid.width,
      grid.height,
      (x, y) => grid.at(x, y) == 2 and grid.get(x - 1, y - 1) == 1,
    )
  }, options)

  expect not report.needs_corners and report.signs == [:missing_corners]
  expect report.remedy == Tiler<Int> { border: Border { left: 1, up: 1 } }
}

// One step of the Game of Life, on a board whose opposite edges are joined.
fn life(board: Grid<Int>) -> Grid<Int> {
  Grid.filled_by(board.width, board.height, (x, y) => {
    var alive = 0
    for dy in -1..=1 {
      for dx in -1..=1 {
        alive += board.at((x + dx).floor_mod(board.width), (y + dy).floor_mod(board.height))
      }
    }

    Int(alive == 3 or (alive == 4 and board.at(x, y) == 1))
  })
}

test "a glider needs corners, even if it's far from the probes and the larger tiles' corners" {
  glider = [(1, 0), (2, 1), (0, 2), (1, 2), (2, 2)]
  board = Grid<Int>.filled_by(32, 32, (x, y) => Int(glider.has((x - 20, y - 4))))
  torus = Tiler<Int> { border: Border.all(1), x_edges: :wrap, y_edges: :wrap }
  options = Options<Int> {
    random_probes: 0,
    uneven_tilings: 0,
    makes_up_samples: each(false, true),
  }

  report =
    examine([board], Tiler { ..torus, borrows_corners: false }, (grid, _) => life(grid), options)
  expect not report.is_enough()
  expect report.signs == [:missing_corners] and report.remedy == torus
}

test "three faults at once each get their sign, and one remedy" {
  report =
    diagnosed(Tiler { border: Border.all(1), y_edges: :mirror, borrows_corners: false }, blur)
  expect report.signs == [:narrow_border(Border.all(2)), :missing_corners, :wrong_edges]
  expect report.remedy == Tiler<Int> { border: Border.all(2), y_edges: :nearest }
}

test "a pattern that starts again in each tile is cured by a block, or by its place" {
  tiler = Tiler<Int> { border: Border.all(2) }
  report = diagnosed(tiler, grid => add_stripes(blur(grid)))
  needed = Border { left: 4, right: 4, up: 2, down: 2 }
  expect report.signs is [first, :position_dependence(shift)]
    and first == :narrow_border(needed)
    and shift.axis == :x
    and shift.period == 4
  expect report.remedy == Tiler<Int> { border: needed, block: Block { width: 4 } }
  expect report.recommended is none and report.count(:elsewhere) > 0
  expect examine([noise(24, 16)], tiler, (grid, place) => add_stripes(blur(grid), place.x))
    .is_enough()
}

test "a gradient isn't said to repeat just because the sample is mostly blank" {
  bands = Grid<Int>.filled_by(64, 1, (x, _) => Int(13 <= x <= 17 or x >= 60))
  report = examine(
    [bands],
    Tiler<Int> { border: Border {} },
    (grid, _) => {
      Grid<Int>.filled_by(grid.width, 1, (x, y) => grid.at(x, y) * (x + 1))
    },
    Options<Int> { makes_up_samples: each(false, true) },
  )

  expect report.signs is [:position_dependence(shift)] and shift.period is none
}

test "wrong padding is still seen beside a pattern" {
  tiler = Tiler<Int> { border: Border.all(2), y_edges: :constant(0) }
  expect diagnosed(tiler, grid => add_stripes(blur(grid))).signs
    is [:narrow_border(_), :wrong_edges, :position_dependence(_)]

  // A gradient has no period, so there's no remedy to go by.
  report = diagnosed(tiler, grid => {
    blurred = blur(grid)
    Grid<Int>.filled_by(grid.width, grid.height, (x, y) => blurred.at(x, y) + x)
  })

  expect report.signs is [:wrong_edges, :position_dependence(_)] and report.remedy is none
}

test "a value that's taken from the whole piece is called global" {
  edge: Edge<Int> = each(:clip, :wrap, :nearest)
  report =
    diagnosed(Tiler { border: Border.all(2), x_edges: edge, y_edges: edge }, subtract_from_max)
  expect report.signs is [:global_dependence(influence)] and influence.distance() == 23
  expect report.recommended is none and report.remedy is none and report.count(:elsewhere) > 0
}

fn flip(grid: Grid<Int>, flips_x: Bool, flips_y: Bool) -> Grid<Int> {
  Grid.filled_by(grid.width, grid.height, (x, y) => {
    grid.at(
      if flips_x { grid.width - 1 - x } else { x },
      if flips_y { grid.height - 1 - y } else { y },
    )
  })
}

test "a mirror image is global, though it takes each edge to the opposite one" {
  report = diagnosed(Tiler { border: Border.all(1) }, grid => flip(grid, true, false))
  expect report.signs is [:global_dependence(_)]
}

type Across = Int where 8 <= it <= 21

test "flips and half turns are global at any size, and never blamed on the edges or the border" (
  width: Across,
  height: Across,
  wraps: Bool,
) {
  set_time_limit(120s)

  (flips_x, flips_y) = each((true, false), (false, true), (true, true))
  edges: Edge<Int> = if wraps { :wrap } else { :clip }
  tiler = Tiler<Int> { border: Border.all(1), x_edges: edges, y_edges: edges }
  options = Options<Int> { uneven_tilings: 0, probes_flat_grids: false }
  report =
    examine([noise(width, height)], tiler, (grid, _) => flip(grid, flips_x, flips_y), options)
  expect report.signs is [:global_dependence(_)]
}

test "an operation that does wrap is said to, as far as the sample can test" {
  distance = each(1..=11)
  report = diagnosed(Tiler { border: Border { left: 11 } }, grid => {
    Grid.filled_by(
      grid.width,
      grid.height,
      (x, y) => grid.at((x - distance).floor_mod(grid.width), y),
    )
  })

  expect report.signs == [:wrong_edges, :wraps_around(:x)]
  expect report.remedy == Tiler<Int> { border: Border { left: distance }, x_edges: :wrap }
}

test "a running total is global in one direction" {
  report = diagnosed(Tiler { border: Border.all(2) }, grid => {
    Grid.filled_by(grid.width, grid.height, (x, y) => grid.cells[y * grid.width..][..x + 1].sum())
  })

  expect report.signs is [:global_dependence(_)] and report.reach == Border { left: 23 }
}

// Adds the top of each cell's column to the cell that's `distance` to its left, going around.
fn add_top(grid: Grid<Int>, distance: Int) -> Grid<Int> {
  Grid.filled_by(grid.width, grid.height, (x, y) => {
    grid.at((x - distance).floor_mod(grid.width), y) + grid.at(x, 0)
  })
}

test "the example of a global influence isn't a neighbor across the joined edges" {
  report = diagnosed(Tiler { border: Border.all(1), x_edges: :wrap }, grid => add_top(grid, 1))
  expect report.signs is [:global_dependence(far)] and far.disturbed.y == 0 and far.changed.y == 15
}

test "the example of a global influence is along the axis where no border can be tested" {
  // What's global goes 3 cells at most, and what's local can go farther, with or without wrapping.
  (distance, wraps, is_turned) = (each(0..=5), each(false, true), each(false, true))
  (sample, edges): (Grid<Int>, Edge<Int>) = (noise(24, 4), if wraps { :wrap } else { :clip })
  tiler = Tiler<Int> { border: Border {}, x_edges: edges, y_edges: edges }
  report = examine([if is_turned { transpose(sample) } else { sample }], tiler, (piece, _) => {
    grid = if is_turned { transpose(piece) } else { piece }
    result = if wraps {
      add_top(grid, distance)
    } else {
      box_sum(add_top(grid, 0), Border { left: distance })
    }

    if is_turned { transpose(result) } else { result }
  })

  expect report.signs.last() is some(:global_dependence(far))
    and (if is_turned { far.changed.x - far.disturbed.x } else { far.changed.y - far.disturbed.y })
      == 3
}

test "a result that depends on the piece's size is unexplained" {
  report = diagnosed(Tiler { border: Border.all(2) }, grid => {
    Grid.filled_by(grid.width, grid.height, (x, y) => grid.at(x, y) + grid.width)
  })

  expect report.signs == [:unexplained] and report.recommended is none
}

test "an influence that takes two cells to show is called hidden" {
  // The result is 1 just right of a pair of 1s, which no single disturbance of a flat grid makes.
  pair = Grid<Int>.filled_by(40, 1, (x, _) => Int(x == 9 or x == 10))
  tiler = Tiler<Int> { border: Border { left: 1 } }
  report = examine(
    [pair],
    tiler,
    (grid, _) => {
      Grid<Int>.filled_by(grid.width, 1, (x, _) => {
        Int(
          grid.get(x - 2, 0) == 1
            and grid.get(x - 1, 0) == 1
            and grid.get(x, 0) == 0
            and grid.get(x - 3, 0) == 0
        )
      })
    },
    Options<Int> { random_probes: 0, makes_up_samples: false },
  )

  expect report.signs == [:narrow_border(Border { left: 3 }), :hidden_influence]
  expect report.reach == Border {} and report.count(:elsewhere) == 0
}

// Adding the piece's size makes every cell of every tile wrong, so no border passes, and the map of
// the sample in halves shows the zone of each cell. A single tile is right, so only wrapping leaves
// an E.
fn zones_without_cure(border: Border, operation: fn(Grid<Int>) -> Grid<Int>) -> Text {
  report = examine([noise(8, 6)], Tiler<Int> { border }, (grid, _) => {
    result = operation(grid)
    Grid<Int>.filled_by(grid.width, grid.height, (x, y) => result.at(x, y) + grid.cells.size)
  })

  expect report.recommended is none and report.remedy is none
  expect report.trials[1].tiling == Tiling { widths: [4, 4], heights: [3, 3] }
  report.trials[1].errors.picture()
}

test "if no border passes, zones go by the observed reach, up to the widest that can be tested" {
  expect zones_without_cure(Border { left: 1 }, grid => box_sum(grid, Border { left: 3, up: 1 }))
    == """
      ????**??
      ????##??
      ????##??
      ***#++##
      ????##??
      ????##??
      """
}

test "if no border passes, an influence that wraps is zoned by the short way around" {
  picture = zones_without_cure(Border {}, grid => {
    Grid.filled_by(grid.width, grid.height, (x, y) => {
      grid.at((x - 1).floor_mod(grid.width), (y + 1) % grid.height)
    })
  })

  expect picture == """
    E???#???
    E???#???
    *###+###
    E???#???
    E???#???
    EEEE*EEE
    """
}

test "under a global influence, zones go by the user's border plus one" {
  expect zones_without_cure(Border.all(1), subtract_from_max) == """
    ???**???
    ???**???
    **#++#**
    **#++#**
    ???**???
    ???**???
    """
}
