// Checks whole reports on generated stencils, against a plain tiler that shares no code with the
// package's.
import seams { Border, Edge, Grid, Options, Tiler, examine }
import /src/examples { noise }

type Offset = Int where -2 <= it <= 2
type Small = Int where 1 <= it <= 7
type Beyond = nearest | mirror | wrap | zero

fn edge_for(beyond: Beyond) -> Edge<Int> {
  match beyond {
    :nearest => :nearest
    :mirror => :mirror
    :wrap => :wrap
    :zero => :constant(0)
  }
}

// Walks back into the grid a step at a time.
fn inside(at: Int, size: Int, beyond: Beyond) -> Int? {
  var position = at
  while position < 0 or position >= size {
    is_before = position < 0
    position = match beyond {
      :zero => return none
      :nearest => if is_before { 0 } else { size - 1 }
      :wrap => if is_before { position + size } else { position - size }
      :mirror if size == 1 => 0
      :mirror => if is_before { -position } else { 2 * (size - 1) - position }
    }
  }

  position
}

fn read_cell(grid: Grid<Int>, x: Int, y: Int, beyond: Beyond) -> Int {
  column = inside(x, grid.width, beyond) else return 0
  row = inside(y, grid.height, beyond) else return 0
  grid.at(column, row)
}

fn stencil(grid: Grid<Int>, taps: [(Offset, Offset)], beyond: Beyond) -> Grid<Int> {
  Grid.filled_by(grid.width, grid.height, (x, y) => {
    taps.sum(((dx, dy)) => read_cell(grid, x + dx, y + dy, beyond))
  })
}

// Runs each cell as a tile of its own, which is the hardest tiling. With no padding, it clips.
fn cell_by_cell(
  grid: Grid<Int>,
  border: Border,
  padding: Beyond?,
  operation: fn(Grid<Int>) -> Grid<Int>,
) -> Grid<Int> {
  Grid.filled_by(grid.width, grid.height, (x, y) => {
    var left = x - border.left
    var right = x + border.right
    var top = y - border.up
    var bottom = y + border.down
    if padding is none {
      (left, top) = (max(left, 0), max(top, 0))
      (right, bottom) = (min(right, grid.width - 1), min(bottom, grid.height - 1))
    }

    piece = Grid<Int>.filled_by(right - left + 1, bottom - top + 1, (column, row) => {
      read_cell(grid, left + column, top + row, padding else :zero)
    })

    operation(piece).at(x - left, y - top)
  })
}

test "a report on any stencil agrees with a plain tiler" (
  taps: [(Offset, Offset); 3],
  beyond: Beyond,
  padding: Beyond?,
  width: Small,
  height: Small,
  seed: Int,
) {
  set_time_limit(120s)

  edge: Edge<Int> = if padding is some(kind) { edge_for(kind) } else { :clip }
  tiler = Tiler<Int> { border: Border.all(2), x_edges: edge, y_edges: edge }
  samples = [noise(10, 10, seed), noise(width, height)]
  options = Options<Int> { random_probes: 1, uneven_tilings: 1, probes_flat_grids: false, seed }
  report = examine(samples, tiler, (grid, _) => stencil(grid, taps, beyond), options)

  // The verdict is the plain tiler's, and matching edges always pass.
  is_right = samples.all(sample => {
    cell_by_cell(sample, tiler.border, padding, grid => stencil(grid, taps, beyond)).cells
      == stencil(sample, taps, beyond).cells
  })

  expect report.is_enough() == is_right
  if padding == beyond or (padding is none and beyond is not :wrap) { expect is_right }

  // The border is wide enough, so only the edges can be wrong, and there's a way to mend those.
  if not is_right {
    expect report.signs.has(:wrong_edges) and report.remedy is not none
  }

  expect report.trials.all(trial => trial.errors.count(:outer_edge) == trial.errors.wrong_count())

  // A recommendation holds for data and a tiling that were never tried.
  border = report.recommended else return
  expect taps.all(
    ((dx, dy)) => -border.left <= dx <= border.right and -border.up <= dy <= border.down
  )
  fresh = noise(9, 11, 77)
  expect cell_by_cell(fresh, border, padding, grid => stencil(grid, taps, beyond)).cells
    == stencil(fresh, taps, beyond).cells
}
