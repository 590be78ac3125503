// Samples whose margins are blank, as an object on black is.
import seams { Block, Border, Edge, Grid, Options, Side, Tiler, examine }
import /src/examples { box, box_sum, clear_odd_columns, noise }

fn shape() -> Grid<Int> {
  Grid.filled_by(64, 64, (x, y) => {
    if 4 <= x <= 19 and 4 <= y <= 19 { 1 + (x * x + 3 * y) % 9 } else { 0 }
  })
}

fn padded_with(edges: Edge<Int>) -> Tiler<Int> {
  Tiler { border: Border.all(1), x_edges: edges, y_edges: edges }
}

test "blank margins don't hide wrong padding" {
  set_time_limit(120s)

  report = examine([shape()], padded_with(each(:constant(0), :wrap)), (grid, _) => box(grid))
  expect not report.is_enough() and report.signs == [:wrong_edges]
  expect report.recommended is none and report.remedy == padded_with(:nearest)
  expect report.made_up.size == 1
  for trial in report.trials {
    expect (trial.errors.wrong_count() > 0) == (trial.sample == 1)
    expect trial.errors.count(:outer_edge) == trial.errors.wrong_count()
  }
}

test "with no made-up samples, blank margins hide wrong padding" {
  options = Options<Int> { makes_up_samples: false }
  report =
    examine([shape()], padded_with(each(:constant(0), :wrap)), (grid, _) => box(grid), options)
  expect report.is_enough() and report.made_up.is_empty()
}

test "a right tiler still passes, and a size that's given twice gets one sample" {
  set_time_limit(120s)

  samples = List.filled(each(1, 2), shape())
  report = examine(samples, padded_with(each(:nearest, :clip)), (grid, _) => box(grid))
  expect report.is_enough() and report.recommended == Border.all(1)
  expect report.made_up.size == 1 and report.trials.last()?.sample == samples.size
}

test "blank margins don't make a wide border a cure for stripes" {
  set_time_limit(120s)

  tiler = Tiler<Int> { border: Border.all(each(24, 0)) }
  report = examine([shape()], tiler, (grid, _) => clear_odd_columns(grid))
  expect not report.is_enough() and report.recommended is none
  expect report.remedy == Tiler<Int> { border: Border {}, block: Block { width: 2 } }
  expect report.signs is [:position_dependence(shift)] and shift.axis == :x and shift.period == 2
}

test "stripes that go by their place need no border" {
  tiler = Tiler<Int> { border: Border {} }
  report = examine([shape()], tiler, (grid, place) => clear_odd_columns(grid, place.x))
  expect report.is_enough() and report.recommended == Border {}
}

type Margin = Int where 0 <= it <= 5
type Level = Int where 0 <= it <= 2
type Fault = pads_with(Level) | wraps | mirrors | restarts_stripes

fn framed(picture: Grid<Int>, margins: Border, background: Int) -> Grid<Int> {
  Grid.filled_by(picture.width, picture.height, (x, y) => {
    is_inside = margins.left <= x < picture.width - margins.right
      and margins.up <= y < picture.height - margins.down
    if is_inside { picture.at(x, y) } else { background }
  })
}

test "whatever its margins, a sample gets a tiler approved just if that's right for a full frame" (
  margins: [Margin; 4],
  background: Level,
  fault: Fault?,
  side: Side,
  seed: Int,
) {
  set_time_limit(120s)

  // The filter looks one way, so only that side's margin can hide wrong padding.
  looks = Border {}.with_width(side, 1)
  tiler = match fault {
    some(:pads_with(level)) => padded_with(:constant(level))
    some(:wraps) => padded_with(:wrap)
    some(:mirrors) => padded_with(:mirror)
    some(:restarts_stripes) => Tiler<Int> { border: Border { ..Border.all(1), left: 10 } }
    none => padded_with(:nearest)
  }

  // The right margin can be so wide that a border reaches from all of the picture to the left edge.
  blank = Border { left: margins[0], right: 3 * margins[1], up: margins[2], down: margins[3] }
  sample = framed(noise(22, 14), blank, background)
  options = Options<Int> { random_probes: 0, uneven_tilings: 0, probes_flat_grids: false, seed }
  report = examine([sample], tiler, (grid, _) => {
    box_sum(if fault is some(:restarts_stripes) { clear_odd_columns(grid) } else { grid }, looks)
  }, options)

  expect report.is_enough() == (fault is none)
  expect (report.recommended is not none) == (fault is none)
}

test "a signal's blank ends don't hide padding with any constant, or wrapping" (
  background: Level,
  padding: Level?,
  looks_left: Bool,
  seed: Int,
) {
  signal = framed(noise(12, 1), Border { left: 3, right: 3 }, background)
  border = if looks_left { Border { left: 1 } } else { Border { right: 1 } }
  x_edges: Edge<Int> = if padding is some(level) { :constant(level) } else { :wrap }
  tiler = Tiler<Int> { border, x_edges }
  report = examine([signal], tiler, (grid, _) => box_sum(grid, border), Options<Int> { seed })
  expect report.signs == [:wrong_edges] and report.remedy == Tiler { ..tiler, x_edges: :nearest }
}

test "a made-up sample can be run again" {
  (samples, tiler) = ([framed(noise(8, 8), Border.all(1), 0)], padded_with(:constant(0)))
  report = examine(samples, tiler, (grid, _) => box(grid))
  trial = report.worst_trial() else panic("the padding is wrong")
  sample = report.made_up[trial.sample - samples.size]
  (tiled, whole) =
    (seams.run_tiled(sample, trial.tiling, tiler, (grid, _) => box(grid)), box(sample))
  expect trial.errors.differences.cells
    == List.filled_by(64, at => F64((tiled.cells[at] - whole.cells[at]).abs()))
}

type Small = Int where 1 <= it <= 4

// A plain version, which shares no code with the package's.
fn has_blank_edge(grid: Grid<Int>) -> Bool {
  top = List.filled_by(grid.width, x => grid.at(x, 0))
  bottom = List.filled_by(grid.width, x => grid.at(x, grid.height - 1))
  left = List.filled_by(grid.height, y => grid.at(0, y))
  right = List.filled_by(grid.height, y => grid.at(grid.width - 1, y))
  [top, bottom, left, right].any(edge => Set.of(edge).size == 1)
}

test "each size with a blank edge gets one sample, of the user's values, and the same one each time" (
  shapes: [(Small, Small, Side?); 4],
  seed: Int,
) {
  samples = shapes.map(((width, height, side)) => {
    framed(noise(width, height, seed), Border.by_side(each => Int(side == each)), 3)
  })

  options = Options<Int> { extra_values: [-5], random_probes: 0, uneven_tilings: 1, seed }
  tiler = Tiler<Int> { border: Border {} }
  report = examine(samples, tiler, (grid, _) => {
    expect grid.cells.all(cell => cell == -5 or samples.any(sample => sample.cells.has(cell)))
    grid
  }, options)

  sizes = Set.of(samples.filter(has_blank_edge).map(grid => (grid.width, grid.height)))
  expect report.made_up.map(grid => (grid.width, grid.height)) == sizes.keys()
  expect report.made_up.all(grid => Set.of(grid.cells).size >= min(grid.cells.size, 2))
  expect examine(samples, tiler, (grid, _) => grid, options) == report
}

fn made_up_for(sample: Grid<F64>, options: Options<F64>) -> List<Grid<F64>> {
  examine([sample], Tiler<F64> { border: Border {} }, (grid, _) => grid, options).made_up
}

test "the mix has each value that cells are disturbed with, and the seed decides where" {
  ramp = Grid<F64>.filled_by(10, 4, (x, _) => F64(x))
  options = Options<F64> { extra_values: [-1.0] }
  cells = made_up_for(ramp, options)[0].cells
  var values = cells.sorted_by(cell => cell)
  values.dedup()
  expect values == [-1.0, 0.0, 2.0, 4.0, 9.0]
  expect made_up_for(ramp, Options { ..options, seed: 1 })[0].cells != cells
}

test "an edge of missing data is blank, and one that varies within the tolerance isn't" {
  slope = Grid<F64>.filled_by(4, 4, (x, y) => F64(x + 4 * y))
  expect made_up_for(slope, Options { tolerance: 20.0 }).is_empty()

  missing = Grid<F64>.filled_by(4, 4, (x, y) => if y == 3 { 0.0 / 0.0 } else { slope.at(x, y) })
  expect made_up_for(missing, Options {}).size == 1
}

test "a marker in a made-up sample doesn't come to fill a flat grid" {
  sample = framed(noise(8, 8), Border.all(1), 0)
  report = examine(
    [sample],
    Tiler<Int> { border: Border {} },
    (grid, _) => {
      expect grid.cells.size < 64 or grid.cells.count(cell => cell == -1_000_000) < 32
      grid
    },
    Options<Int> { extra_values: [-1_000_000] },
  )

  expect report.made_up[0].cells.has(-1_000_000)
}
