// Chooses single-cell disturbances, and runs the operation on each.
import random
import ./cell { Cell, differs, distance }
import ./grid { Grid, Length, Point }
import ./options { Options }
import ./problem { Problem }
import ./survey { Survey }
import ./tiler { Place, run_whole }

// That's enough for both extremes, a value between them and a marker such as NaN.
const values_from_samples = 4

pub fn probe<T: Cell, U: Cell, E>(
  samples: [Grid<T>],
  options: Options<T>,
  operation: fn(Grid<T>, Place) -> Grid<U> fails E,
) -> Survey fails Problem | E {
  require not samples.is_empty()

  backgrounds = contrasting_values(samples)
  values = backgrounds + options.extra_values
  if values.all(value => not differs(value, values[0], 0.0)) { fail Problem.no_contrast }

  var survey = Survey.new(), rng = random.new(options.seed), sizes = Set<(Int, Int)>()
  for index, sample in samples {
    (width, height) = (sample.width, sample.height)
    points = probe_points(width, height, options.random_probes, edit rng)
    disturb(edit survey, index, sample, points, values, options, operation)

    if not options.probes_flat_grids or sizes.has((width, height)) { continue }
    sizes.add((width, height))
    for background in backgrounds {
      flat = Grid.filled(width, height, background)
      disturb(
        edit survey,
        index,
        flat,
        center_and_corners(width, height),
        values,
        options,
        operation,
      )
    }
  }

  survey
}

// Puts each value at each point in turn.
fn disturb<T: Cell, U: Cell, E>(
  edit survey: Survey,
  sample: Size,
  take grid: Grid<T>,
  points: [Point],
  values: [T],
  options: Options<T>,
  operation: fn(Grid<T>, Place) -> Grid<U> fails E,
) fails Problem | E {
  claim survey.includes(old survey)

  var input = take grid
  before = run_whole(input, operation)
  for point in points {
    original = input.at(point.x, point.y)
    for value in values {
      if not differs(value, original, 0.0) { continue }
      input.set(point.x, point.y, value)
      survey.observe(sample, point, before, run_whole(input, operation), options.tolerance)
    }

    input.set(point.x, point.y, original)
  }

  // An operation that drifts or rolls dice would look as if each cell influenced all the others.
  again = run_whole(input, operation)
  for at, cell in before.cells {
    if differs(cell, again.cells[at], options.tolerance) { fail Problem.not_repeatable(sample) }
  }
}

// Picks values that are as far from each other as it can. They come from the samples, since the
// operation may not accept others.
fn contrasting_values<T: Cell>(samples: [Grid<T>]) -> List<T> {
  require not samples.is_empty()

  first = samples[0].at(0, 0)
  var values: List<T> = [farthest_from([first], samples) else first]
  for _ in 1..values_from_samples {
    next = farthest_from(values, samples) else break
    values.push(next)
  }

  values
}

// Returns none if every cell is one of the values.
fn farthest_from<T: Cell>(values: [T], samples: [Grid<T>]) -> T? {
  var farthest: T? = none, widest_gap = 0.0
  for sample in samples {
    for cell in sample.cells {
      var gap = F64.infinity()
      for value in values { gap = min(gap, distance(cell, value)) }
      if gap > widest_gap { (farthest, widest_gap) = (cell, gap) }
    }
  }

  farthest
}

fn probe_points(
  width: Length,
  height: Length,
  random_count: Size,
  edit rng: random.Rng,
) -> List<Point> {
  if random_count >= width * height {
    return Grid<Point>.filled_by(width, height, (x, y) => Point { x, y }).cells
  }

  var points = Set<Point>()
  for y in [0, height / 2, height - 1] {
    for x in [0, width / 2, width - 1] { points.add(Point { x, y }) }
  }

  for _ in 0..random_count {
    points.add(Point { x: rng.below(width), y: rng.below(height) })
  }

  points.keys()
}

// From a corner, an influence has the whole grid to cross.
fn center_and_corners(width: Length, height: Length) -> List<Point> {
  var points: List<Point> = [Point { x: width / 2, y: height / 2 }]
  for y in [0, height - 1] {
    for x in [0, width - 1] { points.push_unique(Point { x, y }) }
  }

  points
}
