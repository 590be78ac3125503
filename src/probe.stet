// Chooses single-cell disturbances, and runs the operation on each.
import random
import ./block { Block, block_around }
import ./cell { Cell, Tolerance, differs }
import ./grid { Grid, Length, Point }
import ./made_up { Samples }
import ./options { Options }
import ./palette { Palette, palette_for }
import ./problem { Problem }
import ./survey { Survey }
import ./tiler { Place, run_whole }

// The disturbances to make, and how large a change counts.
data Plan<T: Cell> {
  palette: Palette<T>,
  // Where each sample is disturbed.
  points: List<List<Point>>,
  // The middle block is disturbed for both of these, on the flat grids too.
  block: Block,
  users_block: Block,
  tolerance: Tolerance,
}

// Whether the survey takes in every change that comes of the disturbances that these options ask
// for.
pub spec fn has_probed_all<T: Cell, U: Cell, E>(
  survey: Survey,
  samples: Samples<T>,
  options: Options<T>,
  users_block: Block,
  operation: fn(Grid<T>, Place) -> Grid<U> fails E,
) -> Bool {
  opaque
  plan = plan_for(samples, options, survey.block, users_block)
  plan.points.size == samples.all.size and every index, sample in samples.all {
    has_probed(survey, plan, sample, plan.points[index], operation)
      and (not options.probes_flat_grids
        or has_probed_flat(survey, plan, sample.width, sample.height, operation))
  }
}

spec fn has_probed_flat<T: Cell, U: Cell, E>(
  survey: Survey,
  plan: Plan<T>,
  width: Length,
  height: Length,
  operation: fn(Grid<T>, Place) -> Grid<U> fails E,
) -> Bool {
  every background in plan.palette.backgrounds {
    Grid.filled(width, height, background) returns _
      and plan.flat_points(width, height) returns _
      and has_probed(
        survey,
        plan,
        Grid.filled(width, height, background),
        plan.flat_points(width, height),
        operation,
      )
  }
}

// Whether the survey takes in every change that comes of putting any of the plan's values at any of
// the points.
spec fn has_probed<T: Cell, U: Cell, E>(
  survey: Survey,
  plan: Plan<T>,
  grid: Grid<T>,
  points: [Point],
  operation: fn(Grid<T>, Place) -> Grid<U> fails E,
) -> Bool {
  opaque
  every point in points {
    every value in plan.palette.values {
      has_tried(survey, grid, point, value, plan.tolerance, operation)
    }
  }
}

spec fn has_tried<T: Cell, U: Cell, E>(
  survey: Survey,
  grid: Grid<T>,
  point: Point,
  value: T,
  tolerance: Tolerance,
  operation: fn(Grid<T>, Place) -> Grid<U> fails E,
) -> Bool {
  if grid.has(point.x, point.y) and differs(value, grid.at(point.x, point.y), 0.0) {
    run_whole(grid, operation) returns before
      and run_whole(grid.with_cell(point.x, point.y, value), operation) returns after
      and survey.has_seen_changes(point, before, after, tolerance)
  }
}

// Measures influence from the edges of `block`. If that's a remedy's, the disturbances for the
// user's block are all made again, so that no influence that was seen then is missed.
pub fn probe<T: Cell, U: Cell, E>(
  samples: Samples<T>,
  options: Options<T>,
  block: Block,
  users_block: Block,
  operation: fn(Grid<T>, Place) -> Grid<U> fails E,
) -> Survey fails Problem | E {
  claim if succeeds {
    result.block == block and has_probed_all(result, samples, options, users_block, operation)
  }

  plan = plan_for(samples, options, block, users_block)
  values = plan.palette.values
  if values.all(value => not differs(value, values[0], 0.0)) { fail Problem.no_contrast }

  var survey = Survey.new(block), sizes = Set<(Length, Length)>()
  for index, sample in samples.all {
    invariant every i in 0..index {
      has_probed(survey, plan, samples.all[i], plan.points[i], operation)
    }

    invariant if options.probes_flat_grids {
      every i in 0..index { sizes.has((samples.all[i].width, samples.all[i].height)) }
    }

    invariant every size in sizes { has_probed_flat(survey, plan, size.0, size.1, operation) }

    (width, height) = (sample.width, sample.height)
    disturb(edit survey, plan, index, sample, plan.points[index], operation)

    if not options.probes_flat_grids or sizes.has((width, height)) { continue }
    sizes.add((width, height))
    disturb_flat(edit survey, plan, index, width, height, operation)
  }

  survey
}

// Disturbs a flat grid of each background.
fn disturb_flat<T: Cell, U: Cell, E>(
  edit survey: Survey,
  plan: Plan<T>,
  sample: Size,
  width: Length,
  height: Length,
  operation: fn(Grid<T>, Place) -> Grid<U> fails E,
) fails Problem | E {
  claim survey.includes(old survey)
  claim if succeeds { has_probed_flat(survey, plan, width, height, operation) }

  points = plan.flat_points(width, height)
  for background in plan.palette.backgrounds {
    flat = Grid.filled(width, height, background)
    disturb(edit survey, plan, sample, flat, points, operation)
  }
}

// Puts each value at each point in turn.
fn disturb<T: Cell, U: Cell, E>(
  edit survey: Survey,
  plan: Plan<T>,
  sample: Size,
  take grid: Grid<T>,
  points: [Point],
  operation: fn(Grid<T>, Place) -> Grid<U> fails E,
) fails Problem | E {
  claim survey.includes(old survey)
  claim if succeeds { has_probed(survey, plan, old grid, points, operation) }

  values = plan.palette.values
  var input = take grid
  before = run_whole(input, operation)
  for done, point in points {
    invariant identical(input, old grid) and survey.includes(old survey)
    invariant every i in 0..done {
      every value in values {
        has_tried(survey, old grid, points[i], value, plan.tolerance, operation)
      }
    }

    original = input.at(point.x, point.y)
    spec survey_so_far = survey
    for tried, value in values {
      invariant survey.includes(survey_so_far)
      invariant identical(input.with_cell(point.x, point.y, original), old grid)
      invariant every i in 0..tried {
        has_tried(survey, old grid, point, values[i], plan.tolerance, operation)
      }

      if not differs(value, original, 0.0) { continue }
      input.set(point.x, point.y, value)
      survey.observe(sample, point, before, run_whole(input, operation), plan.tolerance)
    }

    input.set(point.x, point.y, original)
  }

  // An operation that drifts or rolls dice would look as if each cell influenced all the others.
  again = run_whole(input, operation)
  for at, cell in before.cells {
    if differs(cell, again.cells[at], plan.tolerance) { fail Problem.not_repeatable(sample) }
  }
}

// Made-up samples are disturbed like the user's, but have no say in the values.
fn plan_for<T: Cell>(
  samples: Samples<T>,
  options: Options<T>,
  block: Block,
  users_block: Block,
) -> Plan<T> {
  claim result.block == block and result.users_block == users_block
  claim identical(result.tolerance, options.tolerance)
  claim result.points.size == samples.all.size
  claim every index, sample in samples.all {
    are_enough(result.points[index], sample.width, sample.height, options.random_probes)
      and has_all(result.points[index], middle_block(sample.width, sample.height, block))
      and has_all(result.points[index], middle_block(sample.width, sample.height, users_block))
  }

  var rng = random.new(options.seed), points = List<List<Point>>()
  for sample in samples.all {
    chosen = probe_points(sample.width, sample.height, options.random_probes, edit rng)
    points.push(with_middle_blocks(chosen, sample.width, sample.height, block, users_block))
  }

  palette = palette_for(samples.given(), options)
  Plan { palette, points, block, users_block, tolerance: options.tolerance }
}

// The corners, the middles of the edges and the center, and every cell if that many were asked for.
spec fn are_enough(points: [Point], width: Length, height: Length, random_count: Size) -> Bool {
  every y in 0..height {
    every x in 0..width {
      is_fixed = (x == 0 or x == width / 2 or x == width - 1)
        and (y == 0 or y == height / 2 or y == height - 1)
      if is_fixed or random_count >= width * height { points.has(Point { x, y }) }
    }
  }
}

fn probe_points(
  width: Length,
  height: Length,
  random_count: Size,
  edit rng: random.Rng,
) -> List<Point> {
  claim are_enough(result, width, height, random_count)

  if random_count >= width * height {
    return Grid<Point>.filled_by(width, height, (x, y) => Point { x, y }).cells
  }

  var points = Set<Point>()
  rows = [0, height / 2, height - 1]
  for done, y in rows {
    invariant every i in 0..done {
      points.has(Point { x: 0, y: rows[i] })
        and points.has(Point { x: width / 2, y: rows[i] })
        and points.has(Point { x: width - 1, y: rows[i] })
    }

    points.extend([Point { x: 0, y }, Point { x: width / 2, y }, Point { x: width - 1, y }])
  }

  spec fixed = points
  for _ in 0..random_count {
    invariant every point in fixed { points.has(point) }

    points.add(Point { x: rng.below(width), y: rng.below(height) })
  }

  points.keys()
}

// The four corners of the block that holds the center, and a cell in each of its rows and columns.
spec fn spans_block(points: [Point], width: Length, height: Length, block: Block) -> Bool {
  columns = block_around(width / 2, block.width, width)
  rows = block_around(height / 2, block.height, height)
  points.has(Point { x: columns.start, y: rows.start })
    and points.has(Point { x: columns.end - 1, y: rows.start })
    and points.has(Point { x: columns.start, y: rows.end - 1 })
    and points.has(Point { x: columns.end - 1, y: rows.end - 1 })
    and (every x in columns.start..columns.end {
      any point in points { point.x == x and rows.has(point.y) }
    })
    and (every y in rows.start..rows.end {
      any point in points { point.y == y and columns.has(point.x) }
    })
}

// How far a cell's influence leaves its block depends on where in the block it is.
fn middle_block(width: Length, height: Length, block: Block) -> List<Point> {
  claim spans_block(result, width, height, block)

  columns = block_around(width / 2, block.width, width)
  rows = block_around(height / 2, block.height, height)
  corners = [
    Point { x: columns.start, y: rows.start },
    Point { x: columns.end - 1, y: rows.start },
    Point { x: columns.start, y: rows.end - 1 },
    Point { x: columns.end - 1, y: rows.end - 1 },
  ]

  diagonal = List.filled_by(max(columns.size(), rows.size()), i => {
    Point { x: columns.start + i % columns.size(), y: rows.start + i % rows.size() }
  })

  points = diagonal + corners
  prove every x in columns.start..columns.end {
    any point in points { point.x == x and rows.has(point.y) }
  } by {
    prove points[x - columns.start].x == x and rows.has(points[x - columns.start].y)
  }

  prove every y in rows.start..rows.end {
    any point in points { point.y == y and columns.has(point.x) }
  } by {
    prove points[y - rows.start].y == y and columns.has(points[y - rows.start].x)
  }

  points
}

// Adds the points of both middle blocks, without repeats.
fn with_middle_blocks(
  points: [Point],
  width: Length,
  height: Length,
  block: Block,
  users_block: Block,
) -> List<Point> {
  claim has_all(result, points)
  claim has_all(result, middle_block(width, height, block))
  claim has_all(result, middle_block(width, height, users_block))

  var all = Set<Point>()
  all.extend(points)
  all.extend(middle_block(width, height, users_block))
  all.extend(middle_block(width, height, block))
  all.keys()
}

spec fn has_all(points: [Point], wanted: [Point]) -> Bool {
  every point in wanted { points.has(point) }
}

fn Plan.flat_points(self, width: Length, height: Length) -> List<Point> {
  with_middle_blocks(center_and_corners(width, height), width, height, @block, @users_block)
}

// From a corner, an influence has the whole grid to cross.
fn center_and_corners(width: Length, height: Length) -> List<Point> {
  var points: List<Point> = [Point { x: width / 2, y: height / 2 }]
  for y in [0, height - 1] {
    for x in [0, width - 1] { points.push_unique(Point { x, y }) }
  }

  points
}

// A survey that grows still has what it took in before.
proof fn probes_are_kept<T: Cell, U: Cell, E>(
  later: Survey,
  earlier: Survey,
  plan: Plan<T>,
  grid: Grid<T>,
  points: [Point],
  operation: fn(Grid<T>, Place) -> Grid<U> fails E,
) {
  about has_probed(earlier, plan, grid, points, operation), later.includes(earlier)

  require has_probed(earlier, plan, grid, points, operation), later.includes(earlier)

  claim has_probed(later, plan, grid, points, operation)
}
