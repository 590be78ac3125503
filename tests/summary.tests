import seams { Block, Border, Grid, Options, TileSize, Tiler, examine }
import /src/examples { cross_sum, noise }

test "a summary of a pass" {
  tiler = Tiler<Int> { border: Border { left: 2, right: 1, up: 1, down: 3 }, y_edges: :reflect }
  expect examine([noise(16, 16)], tiler, (grid, _) => cross_sum(grid)).summary() == """
    PASSED with border left 2, right 1, up 1, down 3; x edges clip, y edges reflect
    Observed reach: left 1, right 1, up 1, down 1, without corners
    Recommended border: left 1, right 1, up 1, down 1
    Trials with errors: 0 of 11
    """
}

test "a summary of a failure counts each zone, and gives the remedy" {
  // The first cell is padded with 0 in place of itself, so it's off by 5 in each trial.
  signal = Grid<Int>.filled_by(16, 1, (x, _) => x + 5)
  tiler = Tiler<Int> { border: Border { left: 1 }, x_edges: :constant(0), borrows_corners: false }
  report = examine(
    [signal],
    tiler,
    (grid, _) => {
      Grid<Int>.filled_by(grid.width, 1, (x, y) => grid.nearest(x - 1, y))
    },
    Options<Int> { makes_up_samples: false },
  )

  expect report.summary() == """
    FAILED with border left 1, right 0, up 0, down 0; x edges constant, y edges clip; no corners
    Observed reach: left 1, right 0, up 0, down 0, without corners
    Recommended border: none
    Trials with errors: 9 of 9
      9 wrong cells at the outer edge (E), off by up to 5
    Wrong edges: the tiler and the operation treat the outer edge differently.
    It passes with border left 1, right 0, up 0, down 0; x edges nearest, y edges clip; no corners
    """
}

test "a summary says how many samples were made up, and why" {
  (samples, added): (List<Grid<Int>>, Str) = each(
    ([noise(8, 1)], "1 made-up sample"),
    ([noise(8, 1), noise(4, 4), noise(1, 6)], "2 made-up samples"),
  )

  summary = examine(samples, Tiler<Int> { border: Border {} }, (grid, _) => grid).summary()
  expect summary.lines()[4..] == ["Added {added} after yours, since blank edges can hide faults."]
}

test "a summary names any block but 1 x 1" {
  tiler = Tiler<Int> { border: Border {}, block: Block { width: 4 } }
  expect examine([noise(16, 16)], tiler, (grid, _) => grid).summary().lines()[0]
    == "PASSED with border left 0, right 0, up 0, down 0; x edges clip, y edges clip; block 4 x 1"
}

test "a summary names any smallest tile but 1 x 1" {
  tiler = Tiler<Int> { border: Border {}, smallest_tile: TileSize { height: 3 } }
  expect examine([noise(16, 16)], tiler, (grid, _) => grid).summary().lines()[0]
    == "PASSED with border left 0, right 0, up 0, down 0; x edges clip, y edges clip; smallest tile 1 x 3"
}
