import ./border { Border }
import ./examples { box_sum, cross_sum, noise, pool, subtract_from_max, wrapping_sum }

// Probes just these samples, with none made up.
fn survey_of<U: Cell>(
  samples: [Grid<Int>],
  options: Options<Int>,
  operation: fn(Grid<Int>, Place) -> Grid<U>,
  block: Block = Block {},
) -> Survey {
  probe(Samples { all: samples, given_count: samples.size }, options, block, block, operation)
}

type Radius = Int where 0 <= it <= 3

test "the reach of a box is measured on each side" (sides: [Radius; 4]) {
  box = Border { left: sides[0], right: sides[1], up: sides[2], down: sides[3] }
  survey =
    survey_of([noise(9, 8)], Options<Int> { random_probes: 0 }, (grid, _) => box_sum(grid, box))
  expect survey.straight == box and survey.around() == box
  expect survey.is_diagonal == (box.left + box.right > 0 and box.up + box.down > 0)
}

test "a cross needs no corners" {
  survey = survey_of([noise(9, 8)], Options<Int> {}, (grid, _) => cross_sum(grid))
  expect survey.straight == Border.all(1) and not survey.is_diagonal
}

test "an influence that wraps is short when it's measured around the edge" {
  survey = survey_of([noise(4, 4), noise(9, 8)], Options<Int> {}, (grid, _) => wrapping_sum(grid))
  expect survey.reach(false, true) == Border { left: 1, right: 8 }
  expect survey.reach(true, false) == Border { left: 1 }
  expect survey.farthest_along(:x) is some(far)
    and far.sample == 1
    and far.disturbed.x == 8
    and far.changed.x == 0
}

test "flat grids show an influence that the sample hides" {
  // No one cell can change its highest value, since many cells have that.
  checkers = Grid<Int>.filled_by(8, 8, (x, y) => (x + y) % 2)
  without = Options<Int> { probes_flat_grids: false }
  expect survey_of([checkers], without, (grid, _) => subtract_from_max(grid)).straight == Border {}
  expect survey_of([checkers], Options<Int> {}, (grid, _) => subtract_from_max(grid)).straight
    == Border.all(7)
}

test "an influence within the tolerance isn't counted" {
  checkers = Grid<Int>.filled_by(8, 8, (x, y) => (x + y) % 2)
  survey = survey_of([checkers], Options<Int> { tolerance: 3.0 }, (grid, _) => cross_sum(grid))
  expect survey.straight == Border {} and survey.farthest_along(:x) is none
}

test "enough probes try every cell, and one at a time" {
  sample = noise(5, 4)
  var disturbed = Set<Int>()
  _ = survey_of(
    [sample],
    Options<Int> { random_probes: 20, probes_flat_grids: false },
    (grid, _) => {
      changed = List.filled_by(20, at => at).filter(at => grid.cells[at] != sample.cells[at])
      expect changed.size <= 1 and grid.cells.all(cell => sample.cells.has(cell))
      disturbed.extend(changed)
      grid
    },
  )

  expect disturbed.size == 20
}

// The cells of the sample that are changed in some run, in order.
fn disturbed_points(
  sample: Grid<Int>,
  options: Options<Int>,
  block: Block = Block {},
) -> List<Point> {
  var points = List<Point>()
  _ = survey_of([sample], Options { ..options, probes_flat_grids: false }, (grid, _) => {
    for at, cell in grid.cells {
      if cell != sample.cells[at] {
        points.push_unique(Point { x: at % grid.width, y: at / grid.width })
      }
    }

    grid
  }, block: block)

  points
}

test "random probes are added to the nine fixed ones, all over the sample, by the seed" {
  sample = noise(16, 12)
  fixed = disturbed_points(sample, Options { random_probes: 0 })
  points = disturbed_points(sample, Options { random_probes: 40 })
  expect fixed.size == 9 and points[..9] == fixed and 36 <= points.size <= 49
  expect Set.of(points[9..].map(point => (point.x / 8, point.y / 6))).size == 4
  expect disturbed_points(sample, Options { random_probes: 40 }) == points
  expect disturbed_points(sample, Options { random_probes: 40, seed: 1 }) != points
}

test "a flat grid is disturbed at its center and its corners" {
  expect center_and_corners(5, 4).map(point => (point.x, point.y))
    == [(2, 2), (0, 0), (4, 0), (0, 3), (4, 3)]
}

test "an influence that goes halfway around is counted on the side where it was seen" {
  survey = survey_of([noise(4, 4)], Options<Int> {}, (grid, _) => box_sum(grid, Border {
    right: 2,
    up: 2,
  }))

  expect survey.around() == Border { right: 2, up: 2 }
}

test "flat samples are refused, unless there's a value to disturb them with" {
  flat = Grid<Int>.filled(6, 6, 3)
  expect survey_of([flat], Options<Int> {}, (grid, _) => cross_sum(grid)) fails :no_contrast
  survey = survey_of([flat], Options<Int> { extra_values: [4] }, (grid, _) => cross_sum(grid))
  expect survey.straight == Border.all(1)
}

test "an operation that doesn't repeat itself is refused" {
  var calls = 0
  expect survey_of([noise(4, 4)], Options<Int> {}, (grid, _) => {
    calls += 1
    Grid<Int>.filled(grid.width, grid.height, calls)
  }) fails :not_repeatable(0)
}

test "an operation may vary from run to run within the tolerance" {
  var calls = 0
  survey = survey_of([noise(4, 4)], Options<Int> { tolerance: 1.0 }, (grid, _) => {
    calls += 1
    Grid<Bool>.filled(grid.width, grid.height, calls == 1)
  })

  expect survey.farthest_along(:x) is none
}

type BlockLength = Int where 1 <= it <= 5

test "a box's reach counts from the block's edges, with no random probes" (
  sides: [Radius; 4],
  width: BlockLength,
  height: BlockLength,
) {
  box = Border { left: sides[0], right: sides[1], up: sides[2], down: sides[3] }
  options = Options<Int> { random_probes: 0, probes_flat_grids: false }
  block = Block { width, height }
  survey = survey_of([noise(23, 21)], options, (grid, _) => box_sum(grid, box), block)
  expect survey.straight == box and survey.around() == box
  expect survey.is_diagonal == (box.left + box.right > 0 and box.up + box.down > 0)
}

test "influence is diagonal only if it leaves the block on both axes" {
  block = Block { width: 4, height: 3 }
  pooled = survey_of([noise(14, 10)], Options<Int> {}, (grid, _) => pool(grid, 4, 3), block)
  expect pooled.straight == Border {} and not pooled.is_diagonal

  crossed =
    survey_of([noise(14, 10)], Options<Int> {}, (grid, _) => pool(cross_sum(grid), 4, 3), block)
  expect crossed.straight == Border.all(1) and not crossed.is_diagonal
}

test "an influence that wraps counts from the block's edge, even if that block is cut short" {
  (sample, block) = (noise(each(16..20), 2), Block { width: 4 })
  survey = survey_of([sample], Options<Int> {}, (grid, _) => {
    Grid<Int>.filled_by(grid.width, 2, (x, y) => {
      grid.at((x - 1).floor_mod(grid.width), y) + grid.at((x + 2) % grid.width, y)
    })
  }, block: block)

  expect survey.reach(true, false) == Border { left: 1, right: 2 }
}

test "the middle block is disturbed at its corners, and in each of its rows and columns" {
  points =
    disturbed_points(noise(20, 12), Options { random_probes: 0 }, Block { width: 6, height: 4 })
  inside = points.filter(point => 6 <= point.x < 12 and 4 <= point.y < 8)
  expect [(6, 4), (11, 4), (6, 7), (11, 7)].all(((x, y)) => inside.has(Point { x, y }))
  expect Set.of(inside.map(point => point.x)).size == 6
  expect Set.of(inside.map(point => point.y)).size == 4
}

test "flat grids show an influence on every side of a block" {
  // No one cell of the checkers can change which values are around another.
  checkers = Grid<Int>.filled_by(16, 16, (x, y) => (x + y) % 2)
  survey = survey_of(
    [checkers],
    Options<Int> {},
    (grid, _) => {
      sums = box_sum(grid, Border.all(1))
      Grid<Bool>.filled_by(grid.width, grid.height, (x, y) => sums.at(x, y) > 0)
    },
    block: Block { width: 4, height: 4 },
  )

  expect survey.straight == Border.all(1)
}
