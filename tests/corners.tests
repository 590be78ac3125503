// Tilers that borrow no corners, which also have to be right with each cell as a tile.
import seams { Border, Grid, Options, Tiler, Tiling, examine }
import /src/examples { box_sum, spread, tens, with_feature }

test "a tiler isn't turned down because a narrower border fails cell by cell" {
  // Either neighbor will do, so only a cut on both sides at once goes wrong.
  offsets = [(-1, 0), (0, -1)]
  sample = with_feature(tens(), 21, 13, offsets)
  tiler = Tiler<Int> { border: Border.all(1), borrows_corners: false }
  report = examine([sample], tiler, (grid, _) => spread(grid, offsets))
  expect report.is_enough() and report.remedy is none and report.made_up.is_empty()
  expect report.signs == [:hidden_influence] and report.recommended == Border { up: 1 }
}

test "a box needs its corners" {
  tiler = Tiler<Int> { border: Border.all(1), borrows_corners: false }
  report = examine([tens()], tiler, (grid, _) => box_sum(grid, Border.all(1)))
  expect not report.is_enough() and report.signs == [:missing_corners] and report.made_up.is_empty()
}

fn is_right_cell_by_cell(sample: Grid<Int>, tiler: Tiler<Int>, offsets: [(Int, Int)]) -> Bool {
  cells = Tiling.regular(sample.width, sample.height, 1, 1)
  seams.run_tiled(sample, cells, tiler, (grid, _) => spread(grid, offsets)).cells
    == spread(sample, offsets).cells
}

type Offset = Int where -2 <= it <= 2
type Inner = Int where 2 <= it <= 9
type Radius = Int where 0 <= it <= 2

test "a tiler that's right in all that's tried is approved, and what's recommended is right too" (
  x: Inner,
  y: Inner,
  dx: Offset,
  dy: Offset,
  is_diagonal: Bool,
  sides: [Radius; 4],
  seed: Int,
) {
  set_time_limit(120s)

  offsets: List<(Int, Int)> = if is_diagonal { [(dx, dy)] } else { [(dx, 0), (0, dy)] }
  background = tens()
  sample = with_feature(Grid.filled_by(12, 12, (i, j) => background.at(i, j)), x, y, offsets)
  border = Border { left: sides[0], right: sides[1], up: sides[2], down: sides[3] }
  tiler = Tiler<Int> { border, borrows_corners: false }
  options = Options<Int> { random_probes: 0, uneven_tilings: 1, probes_flat_grids: false, seed }
  report = examine([sample], tiler, (grid, _) => spread(grid, offsets), options)

  is_right = border.covers(report.reach)
    and not report.needs_corners
    and report.worst_trial() is none
    and is_right_cell_by_cell(sample, tiler, offsets)
  expect report.is_enough() == is_right
  if is_right {
    expect report.remedy is none and not report.signs.has(:missing_corners)
  }

  if report.recommended is some(found) {
    expect is_right_cell_by_cell(sample, Tiler { ..tiler, border: found }, offsets)
  }
}
