// Chooses single-cell disturbances, and runs the operation on each.
import random
import ./block { Block, block_around }
import ./cell { Cell, Tolerance, differs, distance }
import ./grid { Grid, Length, Point }
import ./options { Options }
import ./problem { Problem }
import ./survey { Survey }
import ./tiler { Place, run_whole }

// That's enough for both extremes, a value between them and a marker such as NaN.
const values_from_samples = 4

// What fills the flat grids, what's put in a disturbed cell, and where that's done in each sample.
data Plan<T: Cell> { backgrounds: List<T>, values: List<T>, points: List<List<Point>> }

// Whether the survey takes in every change that comes of the disturbances that these options ask
// for.
pub spec fn has_probed_all<T: Cell, U: Cell, E>(
  survey: Survey,
  samples: [Grid<T>],
  options: Options<T>,
  operation: fn(Grid<T>, Place) -> Grid<U> fails E,
  made_up_count: Size,
  earlier: Block,
) -> Bool {
  opaque

  require made_up_count < samples.size

  Plan { backgrounds, values, points } =
    plan_for(samples, options, made_up_count, survey.block, earlier)
  points.size == samples.size and every index, sample in samples {
    has_probed(survey, sample, points[index], values, options.tolerance, operation)
      and (not options.probes_flat_grids
        or has_probed_flat(
          survey, sample.width, sample.height, earlier, backgrounds, values, options.tolerance,
          operation,
        ))
  }
}

spec fn has_probed_flat<T: Cell, U: Cell, E>(
  survey: Survey,
  width: Length,
  height: Length,
  earlier: Block,
  backgrounds: [T],
  values: [T],
  tolerance: Tolerance,
  operation: fn(Grid<T>, Place) -> Grid<U> fails E,
) -> Bool {
  every background in backgrounds {
    Grid.filled(width, height, background) returns _
      and flat_points(width, height, survey.block, earlier) returns _
      and has_probed(
        survey,
        Grid.filled(width, height, background),
        flat_points(width, height, survey.block, earlier),
        values,
        tolerance,
        operation,
      )
  }
}

// Whether the survey takes in every change that comes of putting any of the values at any of the
// points.
spec fn has_probed<T: Cell, U: Cell, E>(
  survey: Survey,
  grid: Grid<T>,
  points: [Point],
  values: [T],
  tolerance: Tolerance,
  operation: fn(Grid<T>, Place) -> Grid<U> fails E,
) -> Bool {
  opaque
  every point in points {
    every value in values { has_tried(survey, grid, point, value, tolerance, operation) }
  }
}

spec fn has_tried<T: Cell, U: Cell, E>(
  survey: Survey,
  grid: Grid<T>,
  point: Point,
  value: T,
  tolerance: Tolerance,
  operation: fn(Grid<T>, Place) -> Grid<U> fails E,
) -> Bool {
  if grid.has(point.x, point.y) and differs(value, grid.at(point.x, point.y), 0.0) {
    run_whole(grid, operation) returns before
      and run_whole(grid.with_cell(point.x, point.y, value), operation) returns after
      and survey.has_seen_changes(point, before, after, tolerance)
  }
}

// The last few samples may be made up. They're disturbed like the rest, with the rest's values.
//
// If they were probed for an earlier block, its disturbances are all made again, so that no
// influence that was seen then is missed.
pub fn probe<T: Cell, U: Cell, E>(
  samples: [Grid<T>],
  options: Options<T>,
  operation: fn(Grid<T>, Place) -> Grid<U> fails E,
  made_up_count: Size = 0,
  block: Block = Block {},
  earlier: Block = Block {},
) -> Survey fails Problem | E {
  require made_up_count < samples.size

  claim if succeeds {
    result.block == block
      and has_probed_all(result, samples, options, operation, made_up_count, earlier)
  }

  Plan { backgrounds, values, points } = plan_for(samples, options, made_up_count, block, earlier)
  if values.all(value => not differs(value, values[0], 0.0)) { fail Problem.no_contrast }

  var survey = Survey.new(block), sizes = Set<(Length, Length)>()
  for index, sample in samples {
    invariant every i in 0..index {
      has_probed(survey, samples[i], points[i], values, options.tolerance, operation)
    }

    invariant if options.probes_flat_grids {
      every i in 0..index { sizes.has((samples[i].width, samples[i].height)) }
    }

    invariant every size in sizes {
      has_probed_flat(
        survey, size.0, size.1, earlier, backgrounds, values, options.tolerance, operation,
      )
    }

    (width, height) = (sample.width, sample.height)
    disturb(edit survey, index, sample, points[index], values, options, operation)

    if not options.probes_flat_grids or sizes.has((width, height)) { continue }
    sizes.add((width, height))
    disturb_flat(
      edit survey,
      index,
      width,
      height,
      earlier,
      backgrounds,
      values,
      options,
      operation,
    )
  }

  survey
}

// Disturbs a flat grid of each background.
fn disturb_flat<T: Cell, U: Cell, E>(
  edit survey: Survey,
  sample: Size,
  width: Length,
  height: Length,
  earlier: Block,
  backgrounds: [T],
  values: [T],
  options: Options<T>,
  operation: fn(Grid<T>, Place) -> Grid<U> fails E,
) fails Problem | E {
  claim survey.includes(old survey)
  claim if succeeds {
    has_probed_flat(
      survey, width, height, earlier, backgrounds, values, options.tolerance, operation,
    )
  }

  points = flat_points(width, height, survey.block, earlier)
  for background in backgrounds {
    flat = Grid.filled(width, height, background)
    disturb(edit survey, sample, flat, points, values, options, operation)
  }
}

// Puts each value at each point in turn.
fn disturb<T: Cell, U: Cell, E>(
  edit survey: Survey,
  sample: Size,
  take grid: Grid<T>,
  points: [Point],
  values: [T],
  options: Options<T>,
  operation: fn(Grid<T>, Place) -> Grid<U> fails E,
) fails Problem | E {
  claim survey.includes(old survey)
  claim if succeeds {
    has_probed(survey, old grid, points, values, options.tolerance, operation)
  }

  var input = take grid
  before = run_whole(input, operation)
  for done, point in points {
    invariant identical(input, old grid) and survey.includes(old survey)
    invariant every i in 0..done {
      every value in values {
        has_tried(survey, old grid, points[i], value, options.tolerance, operation)
      }
    }

    original = input.at(point.x, point.y)
    spec earlier = survey
    for tried, value in values {
      invariant survey.includes(earlier)
      invariant identical(input.with_cell(point.x, point.y, original), old grid)
      invariant every i in 0..tried {
        has_tried(survey, old grid, point, values[i], options.tolerance, operation)
      }

      if not differs(value, original, 0.0) { continue }
      input.set(point.x, point.y, value)
      survey.observe(sample, point, before, run_whole(input, operation), options.tolerance)
    }

    input.set(point.x, point.y, original)
  }

  // An operation that drifts or rolls dice would look as if each cell influenced all the others.
  again = run_whole(input, operation)
  for at, cell in before.cells {
    if differs(cell, again.cells[at], options.tolerance) { fail Problem.not_repeatable(sample) }
  }
}

// The values that cells are disturbed with.
pub fn disturbing_values<T: Cell>(samples: [Grid<T>], options: Options<T>) -> List<T> {
  require not samples.is_empty()

  contrasting_values(samples) + options.extra_values
}

// Picks values that are as far from each other as it can. They come from the samples, since the
// operation may not accept others.
fn contrasting_values<T: Cell>(samples: [Grid<T>]) -> List<T> {
  require not samples.is_empty()

  first = samples[0].at(0, 0)
  var values: List<T> = [farthest_from([first], samples) else first]
  for _ in 1..values_from_samples {
    next = farthest_from(values, samples) else break
    values.push(next)
  }

  values
}

// Returns none if every cell is one of the values.
fn farthest_from<T: Cell>(values: [T], samples: [Grid<T>]) -> T? {
  var farthest: T? = none, widest_gap = 0.0
  for sample in samples {
    for cell in sample.cells {
      var gap = F64.infinity()
      for value in values { gap = min(gap, distance(cell, value)) }
      if gap > widest_gap { (farthest, widest_gap) = (cell, gap) }
    }
  }

  farthest
}

fn plan_for<T: Cell>(
  samples: [Grid<T>],
  options: Options<T>,
  made_up_count: Size,
  block: Block,
  earlier: Block,
) -> Plan<T> {
  require made_up_count < samples.size

  claim result.points.size == samples.size
  claim every index, sample in samples {
    are_enough(result.points[index], sample.width, sample.height, options.random_probes)
      and has_all(result.points[index], middle_block(sample.width, sample.height, block))
      and has_all(result.points[index], middle_block(sample.width, sample.height, earlier))
  }

  var rng = random.new(options.seed), points = List<List<Point>>()
  for sample in samples {
    chosen = probe_points(sample.width, sample.height, options.random_probes, edit rng)
    points.push(with_middle_blocks(chosen, sample.width, sample.height, block, earlier))
  }

  backgrounds = contrasting_values(samples[..samples.size - made_up_count])
  Plan { backgrounds, values: backgrounds + options.extra_values, points }
}

// The corners, the middles of the edges and the center, and every cell if that many were asked for.
spec fn are_enough(points: [Point], width: Length, height: Length, random_count: Size) -> Bool {
  every y in 0..height {
    every x in 0..width {
      is_fixed = (x == 0 or x == width / 2 or x == width - 1)
        and (y == 0 or y == height / 2 or y == height - 1)
      if is_fixed or random_count >= width * height { points.has(Point { x, y }) }
    }
  }
}

fn probe_points(
  width: Length,
  height: Length,
  random_count: Size,
  edit rng: random.Rng,
) -> List<Point> {
  claim are_enough(result, width, height, random_count)

  if random_count >= width * height {
    return Grid<Point>.filled_by(width, height, (x, y) => Point { x, y }).cells
  }

  var points = Set<Point>()
  rows = [0, height / 2, height - 1]
  for done, y in rows {
    invariant every i in 0..done {
      points.has(Point { x: 0, y: rows[i] })
        and points.has(Point { x: width / 2, y: rows[i] })
        and points.has(Point { x: width - 1, y: rows[i] })
    }

    points.extend([Point { x: 0, y }, Point { x: width / 2, y }, Point { x: width - 1, y }])
  }

  spec fixed = points
  for _ in 0..random_count {
    invariant every point in fixed { points.has(point) }

    points.add(Point { x: rng.below(width), y: rng.below(height) })
  }

  points.keys()
}

// The four corners of the block that holds the center, and a cell in each of its rows and columns.
spec fn spans_block(points: [Point], width: Length, height: Length, block: Block) -> Bool {
  columns = block_around(width / 2, block.width, width)
  rows = block_around(height / 2, block.height, height)
  points.has(Point { x: columns.start, y: rows.start })
    and points.has(Point { x: columns.end - 1, y: rows.start })
    and points.has(Point { x: columns.start, y: rows.end - 1 })
    and points.has(Point { x: columns.end - 1, y: rows.end - 1 })
    and (every x in columns.start..columns.end {
      any point in points { point.x == x and rows.has(point.y) }
    })
    and (every y in rows.start..rows.end {
      any point in points { point.y == y and columns.has(point.x) }
    })
}

// How far a cell's influence leaves its block depends on where in the block it is.
fn middle_block(width: Length, height: Length, block: Block) -> List<Point> {
  claim spans_block(result, width, height, block)

  columns = block_around(width / 2, block.width, width)
  rows = block_around(height / 2, block.height, height)
  corners = [
    Point { x: columns.start, y: rows.start },
    Point { x: columns.end - 1, y: rows.start },
    Point { x: columns.start, y: rows.end - 1 },
    Point { x: columns.end - 1, y: rows.end - 1 },
  ]

  diagonal = List.filled_by(max(columns.size(), rows.size()), i => {
    Point { x: columns.start + i % columns.size(), y: rows.start + i % rows.size() }
  })

  points = diagonal + corners
  prove every x in columns.start..columns.end {
    any point in points { point.x == x and rows.has(point.y) }
  } by {
    prove points[x - columns.start].x == x and rows.has(points[x - columns.start].y)
  }

  prove every y in rows.start..rows.end {
    any point in points { point.y == y and columns.has(point.x) }
  } by {
    prove points[y - rows.start].y == y and columns.has(points[y - rows.start].x)
  }

  points
}

// Adds the points of both middle blocks, without repeats.
fn with_middle_blocks(
  points: [Point],
  width: Length,
  height: Length,
  block: Block,
  earlier: Block,
) -> List<Point> {
  claim has_all(result, points)
  claim has_all(result, middle_block(width, height, block))
  claim has_all(result, middle_block(width, height, earlier))

  var all = Set<Point>()
  all.extend(points)
  all.extend(middle_block(width, height, earlier))
  all.extend(middle_block(width, height, block))
  all.keys()
}

spec fn has_all(points: [Point], wanted: [Point]) -> Bool {
  every point in wanted { points.has(point) }
}

fn flat_points(width: Length, height: Length, block: Block, earlier: Block) -> List<Point> {
  with_middle_blocks(center_and_corners(width, height), width, height, block, earlier)
}

// From a corner, an influence has the whole grid to cross.
fn center_and_corners(width: Length, height: Length) -> List<Point> {
  var points: List<Point> = [Point { x: width / 2, y: height / 2 }]
  for y in [0, height - 1] {
    for x in [0, width - 1] { points.push_unique(Point { x, y }) }
  }

  points
}

// A survey that grows still has what it took in before.
proof fn probes_are_kept<T: Cell, U: Cell, E>(
  later: Survey,
  earlier: Survey,
  grid: Grid<T>,
  points: [Point],
  values: [T],
  tolerance: Tolerance,
  operation: fn(Grid<T>, Place) -> Grid<U> fails E,
) {
  about has_probed(earlier, grid, points, values, tolerance, operation), later.includes(earlier)

  require has_probed(earlier, grid, points, values, tolerance, operation), later.includes(earlier)

  claim has_probed(later, grid, points, values, tolerance, operation)
}
