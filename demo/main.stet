// Examines a few operations on a small height map, each tiled with a different common mistake.
import seams { Border, Grid, Report, Tiler }

fn terrain() -> Grid<F64> {
  Grid.filled_by(40, 14, (x, y) => {
    hills = (F64(x) / 3.0).sin() * (F64(y) / 2.0).cos()
    (128.0 + 100.0 * hills + F64((x * 7 + y * 13) % 11)).round()
  })
}

// A 3 x 3 mean, which repeats the nearest cell beyond the edge.
fn blur(grid: Grid<F64>) -> Grid<F64> {
  Grid.filled_by(grid.width, grid.height, (x, y) => {
    var sum = 0.0
    for dy in -1..=1 {
      for dx in -1..=1 { sum += grid.nearest(x + dx, y + dy) }
    }

    (sum / 9.0).round()
  })
}

// Thresholds by a 2 x 2 pattern, which starts at (left, top).
fn dither(grid: Grid<F64>, left: Int, top: Int) -> Grid<Bool> {
  thresholds = [[32.0, 160.0], [224.0, 96.0]]
  Grid.filled_by(grid.width, grid.height, (x, y) => {
    grid.at(x, y) > thresholds[(top + y).floor_mod(2)][(left + x).floor_mod(2)]
  })
}

fn height_above_lowest(grid: Grid<F64>) -> Grid<F64> {
  lowest = grid.cells.min() else panic("a grid has a cell")
  Grid.filled_by(grid.width, grid.height, (x, y) => grid.at(x, y) - lowest)
}

fn show(title: Str, report: Report<F64>) {
  Console.print("== {title}\n{report.summary()}")

  // The third trial has tiles of a quarter of the width and height, which are easy to make out.
  errors = report.trials[2].errors
  if errors.wrong_count() > 0 { Console.print(errors.picture()) }
  Console.print("")
}

fn main() {
  samples = [terrain()]
  tiler = Tiler<F64> { border: Border.all(1) }
  show(
    "Two blurs, with the border for one",
    seams.examine(samples, tiler, (grid, _) => blur(blur(grid))),
  )

  zero_padded = Tiler<F64> { ..tiler, x_edges: :constant(0.0), y_edges: :constant(0.0) }
  show("A blur, padded with zeros", seams.examine(samples, zero_padded, (grid, _) => blur(grid)))

  cornerless = Tiler<F64> { ..tiler, borrows_corners: false }
  show("A blur, without corners", seams.examine(samples, cornerless, (grid, _) => blur(grid)))

  show(
    "Height above the lowest point",
    seams.examine(samples, tiler, (grid, _) => height_above_lowest(grid)),
  )
  show(
    "A dither that starts again in each tile",
    seams.examine(samples, tiler, (grid, _) => dither(grid, 0, 0)),
  )

  mended = seams.examine(samples, tiler, (grid, place) => dither(grid, place.x, place.y))
  show("The same dither, told where its tile is", mended)
}
