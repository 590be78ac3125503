// With a tolerance, a global operation passes at some vast border, which would take minutes to
// find.
import seams { Block, Border, Grid, Options, Report, Tiler, examine }
import /src/examples { box_sum, land, noise, with_pair }

data TooMuchWork {}

test "taking the mean off a long signal fails quickly, with a tolerance too" {
  set_time_limit(120s)

  cells = land(100_000, 1).cells.map(cell => F64(cell))
  signal = Grid<F64>.of_cells(100_000, 1, cells) else panic("it has that many cells")
  var work = 0
  report = examine(
    [signal],
    Tiler<F64> { border: Border {} },
    (grid, _) => {
      work += grid.width
      if work > 1000 * signal.width { fail TooMuchWork {} }
      mean = grid.cells.sum() / F64(grid.width)
      Grid<F64>.filled_by(grid.width, 1, (x, y) => grid.at(x, y) - mean)
    },
    Options<F64> { tolerance: 0.5 },
  )

  expect not report.is_enough() and report.recommended is none and report.remedy is none
  expect report.signs == [:unexplained]
}

type Few = Int where 0 <= it <= 7
type Short = Int where 1 <= it <= 3

test "the widest border that's tried is 256 blocks past the user's or the reach, on each side" (
  sides: [Few; 2],
  looks: [Few; 2],
  length: Short,
  is_turned: Bool,
) {
  set_time_limit(120s)

  (sample, border, box, block) = if is_turned {
    (
      noise(1, 2000),
      Border { up: sides[0], down: sides[1] },
      Border { up: looks[0], down: looks[1] },
      Block { height: length },
    )
  } else {
    (
      noise(2000, 1),
      Border { left: sides[0], right: sides[1] },
      Border { left: looks[0], right: looks[1] },
      Block { width: length },
    )
  }

  // No border passes, and the padding past each end of the signal shows how wide each one was.
  tiler = Tiler<Int> { border, block, x_edges: :nearest, y_edges: :nearest }
  options = Options<Int> { random_probes: 0, probes_flat_grids: false, makes_up_samples: false }
  var tried = [0, 0]
  report = examine([sample], tiler, (grid, place) => {
    (start, size) = if is_turned { (place.y, grid.height) } else { (place.x, grid.width) }
    tried = [max(tried[0], -start), max(tried[1], start + size - 2000)]
    sums = box_sum(grid, box)
    Grid<Int>.filled_by(grid.width, grid.height, (x, y) => sums.at(x, y) + size)
  }, options)

  expect report.recommended is none and report.reach == box
  for end in 0..2 {
    expect tried[end] == (max(sides[end], looks[end]).ceil_div(length) + 256) * length
  }
}

// A 201 looks this far to its left for a 200, which no one disturbance shows.
fn examine_far_pair(distance: Size, left: Size) -> Report<Int> {
  signal = with_pair(land(1200, 1), 700 - distance, 700)
  options = Options<Int> { random_probes: 0, probes_flat_grids: false, makes_up_samples: false }
  examine([signal], Tiler<Int> { border: Border { left } }, (grid, _) => {
    Grid<Bool>.filled_by(
      grid.width,
      1,
      (x, y) => grid.at(x, y) == 201 and grid.get(x - distance, y) == 200,
    )
  }, options)
}

test "a hidden need is found up to the limit, and a wider border of the user's moves that" {
  set_time_limit(120s)

  expect examine_far_pair(256, left: 0).recommended == Border { left: 256 }
  expect examine_far_pair(257, left: 0).signs == [:unexplained]
  expect examine_far_pair(257, left: 1).recommended == Border { left: 257 }
  expect examine_far_pair(400, left: 500).is_enough()
}
