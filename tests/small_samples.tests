// A border is never offered just because the samples that need it are too small to show it failing.
import seams { Border, Edge, Grid, Options, Side, Tiler, examine }
import /src/examples { box_sum, tens, tiny }
import ./helpers { refused_border }

// Replaces each 7 by the cell at this offset, or by the nearest one to that.
fn replace_sevens(grid: Grid<Int>, dx: Int, dy: Int) -> Grid<Int> {
  Grid.filled_by(grid.width, grid.height, (x, y) => {
    if grid.at(x, y) == 7 { grid.nearest(x + dx, y + dy) } else { grid.at(x, y) }
  })
}

test "a border above that only a tiny sample needs is refused" {
  tiler = Tiler<Int> { border: Border {} }
  expect refused_border([tens(), tiny()], tiler, grid => replace_sevens(grid, 0, -2))
    == Border { up: 2 }
}

test "a remedy's border that only a tiny sample needs is refused, though the large one fails too" {
  tiler = Tiler<Int> { border: Border { left: 1 }, x_edges: :constant(0) }
  refused = refused_border([tens(), tiny()], tiler, grid => {
    box_sum(replace_sevens(grid, 0, -2), tiler.border)
  })

  expect refused == Border { left: 1, up: 2 }
}

test "a large sample's need on one side doesn't vouch for the opposite side" {
  // A 7 takes the first cell of its row, however far away that is.
  tiler = Tiler<Int> { border: Border.all(2) }
  refused = refused_border([tens(), tiny()], tiler, grid => {
    box_sum(replace_sevens(grid, -grid.width, 0), Border { right: 2 })
  })

  expect refused == Border { left: 2, right: 2 }
}

type Radius = Int where 0 <= it <= 3
type Near = Int where 1 <= it <= 2

test "a border is refused just when a tiny sample needs more on some side than a large one does" (
  sides: [Radius; 4],
  side: Side,
  distance: Near,
  is_in_large: Bool,
  is_padded: Bool,
  borrows_corners: Bool,
) {
  set_time_limit(120s)

  // Every cell needs the box. Only a 7 needs the cell at that distance on that side.
  box = Border { left: sides[0], right: sides[1], up: sides[2], down: sides[3] }
  rare = Border {}.with_width(side, distance)
  (dx, dy) = (rare.right - rare.left, rare.down - rare.up)
  (background, corner) = (tens(), tiny())
  small = Grid<Int>.filled_by(3, 3, (x, y) => if dx + dy < 0 {
    corner.at(x, y)
  } else {
    corner.at(2 - x, 2 - y)
  })

  large = Grid<Int>.filled_by(10, 10, (x, y) => {
    if is_in_large and x == 4 and y == 4 { 7 } else { background.at(x, y) }
  })

  edges: Edge<Int> = if is_padded { :constant(0) } else { :clip }
  tiler = Tiler<Int> { border: Border {}, x_edges: edges, y_edges: edges, borrows_corners }
  refused = refused_border(
    [large, small],
    tiler,
    grid => {
      (sums, replaced) = (box_sum(grid, box), replace_sevens(grid, dx, dy))
      Grid.filled_by(grid.width, grid.height, (x, y) => 1000 * sums.at(x, y) + replaced.at(x, y))
    },
    Options { random_probes: 0, uneven_tilings: 0, probes_flat_grids: false },
  )

  if is_in_large or box.covers(rare) {
    expect refused is none
  } else {
    expect refused == box.with_width(side, distance)
  }
}

test "an influence off a mirrored edge isn't refused because only a tiny sample's probes met it" {
  // The first column reads the third, which isn't probed in the large sample.
  tiler = Tiler<Int> { border: Border { left: 2, right: 2 }, x_edges: :mirror }
  report = examine(
    [tens(), tiny()],
    tiler,
    (grid, _) => {
      Grid<Int>.filled_by(grid.width, grid.height, (x, y) => grid.nearest((x - 2).abs(), y))
    },
    Options<Int> { random_probes: 0 },
  )

  expect report.is_enough() and report.reach == tiler.border
}
