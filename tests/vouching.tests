// A border is never offered just because the samples that need it are too small to show it failing.
// One that's large enough has to vouch for it.
import seams { Block, Border, Edge, Grid, Length, Options, Side, TileSize, Tiler, examine }
import /src/examples {
  below_second_highest, box_sum, clear_odd_columns, find_pairs, land, noise, spread, tens, tiny,
  transpose, with_feature, with_pair, wrapping_mean,
}
import ./helpers { examined, periods, refused_border, tiler_of }

// Replaces each 7 by the cell at this offset, or by the nearest one to that.
fn replace_sevens(grid: Grid<Int>, dx: Int, dy: Int) -> Grid<Int> {
  Grid.filled_by(grid.width, grid.height, (x, y) => {
    if grid.at(x, y) == 7 { grid.nearest(x + dx, y + dy) } else { grid.at(x, y) }
  })
}

test "a border above that only a tiny sample needs is refused" {
  tiler = Tiler<Int> { border: Border {} }
  expect refused_border([tens(), tiny()], tiler, grid => replace_sevens(grid, 0, -2))
    == Border { up: 2 }
}

test "a remedy's border that only a tiny sample needs is refused, though the large one fails too" {
  tiler = Tiler<Int> { border: Border { left: 1 }, x_edges: :constant(0) }
  refused = refused_border([tens(), tiny()], tiler, grid => {
    box_sum(replace_sevens(grid, 0, -2), tiler.border)
  })

  expect refused == Border { left: 1, up: 2 }
}

test "a large sample's need on one side doesn't vouch for the opposite side" {
  // A 7 takes the first cell of its row, however far away that is.
  tiler = Tiler<Int> { border: Border.all(2) }
  refused = refused_border([tens(), tiny()], tiler, grid => {
    box_sum(replace_sevens(grid, -grid.width, 0), Border { right: 2 })
  })

  expect refused == Border { left: 2, right: 2 }
}

type Radius = Int where 0 <= it <= 3
type Near = Int where 1 <= it <= 2

test "a border is refused just when a tiny sample needs more on some side than a large one does" (
  sides: [Radius; 4],
  side: Side,
  distance: Near,
  is_in_large: Bool,
  is_padded: Bool,
  borrows_corners: Bool,
) {
  set_time_limit(120s)

  // Every cell needs the box. Only a 7 needs the cell at that distance on that side.
  box = Border { left: sides[0], right: sides[1], up: sides[2], down: sides[3] }
  rare = Border {}.with_width(side, distance)
  (dx, dy) = (rare.right - rare.left, rare.down - rare.up)
  (background, corner) = (tens(), tiny())
  small = Grid<Int>.filled_by(3, 3, (x, y) => if dx + dy < 0 {
    corner.at(x, y)
  } else {
    corner.at(2 - x, 2 - y)
  })

  large = Grid<Int>.filled_by(10, 10, (x, y) => {
    if is_in_large and x == 4 and y == 4 { 7 } else { background.at(x, y) }
  })

  edges: Edge<Int> = if is_padded { :constant(0) } else { :clip }
  tiler = Tiler<Int> { border: Border {}, x_edges: edges, y_edges: edges, borrows_corners }
  refused = refused_border(
    [large, small],
    tiler,
    grid => {
      (sums, replaced) = (box_sum(grid, box), replace_sevens(grid, dx, dy))
      Grid.filled_by(grid.width, grid.height, (x, y) => 1000 * sums.at(x, y) + replaced.at(x, y))
    },
    Options { random_probes: 0, uneven_tilings: 0, probes_flat_grids: false },
  )

  if is_in_large or box.covers(rare) {
    expect refused is none
  } else {
    expect refused == box.with_width(side, distance)
  }
}

test "an influence off a mirrored edge isn't refused because only a tiny sample's probes met it" {
  // The first column reads the third, which isn't probed in the large sample.
  tiler = Tiler<Int> { border: Border { left: 2, right: 2 }, x_edges: :mirror }
  report = examine(
    [tens(), tiny()],
    tiler,
    (grid, _) => {
      Grid<Int>.filled_by(grid.width, grid.height, (x, y) => grid.nearest((x - 2).abs(), y))
    },
    Options<Int> { random_probes: 0 },
  )

  expect report.is_enough() and report.reach == tiler.border
}

test "a large sample vouches for a border by its disturbances or by its tilings" {
  (small, blank, tiler) =
    (noise(3, 3), Grid<Int>.filled(8, 8, 0), Tiler<Int> { border: Border.all(2) })
  as_given = Options<Int> { makes_up_samples: false }
  expect examine([small, blank], tiler, (grid, _) => box_sum(grid, tiler.border), as_given)
    .is_enough()

  // No disturbance shows that a 2 looks for a 1.
  pairs = Grid<Int>.filled_by(12, 1, (x, _) => if x == 2 { 2 } else { Int(x == 4) })
  options = Options { ..as_given, random_probes: 0, probes_flat_grids: false }
  report = examine(
    [Grid<Int>.filled(3, 1, 0), pairs],
    Tiler<Int> { border: Border { right: 2 } },
    (grid, _) => find_pairs(grid, 2, 0),
    options,
  )
  expect report.is_enough() and report.reach == Border {}
}

test "a large sample vouches for a border that it only needs cell by cell" {
  offsets = [(-1, 0), (0, -1)]
  samples = [with_feature(tens(), 21, 13, offsets), tiny()]
  tiler = Tiler<Int> { border: Border.all(1), borrows_corners: false }
  expect examine(samples, tiler, (grid, _) => spread(grid, offsets)).is_enough()
}

// A blank sample passes with any border, so its size alone vouches for nothing.

// A global operation that no one cell of a flat grid can change.
fn subtract_median(grid: Grid<Int>) -> Grid<Int> {
  median = grid.cells.sorted()[grid.cells.size / 2]
  Grid.filled_by(grid.width, grid.height, (x, y) => grid.at(x, y) - median)
}

test "a large blank sample can't vouch for a border that shows each tile all of a small one" {
  samples = [noise(3, 3), Grid<Int>.filled(8, 8, 0)]
  tiler = Tiler<Int> { border: Border.all(2) }
  options = Options<Int> { makes_up_samples: false }
  expect examine(
    samples,
    tiler,
    (grid, _) => subtract_median(grid),
    options,
  ) fails :untested_border(Border.all(2))

  // A made-up sample of the larger size shows it failing.
  report = examine(samples, tiler, (grid, _) => subtract_median(grid))
  expect report.recommended is none and report.remedy is none
}

type BusyWidth = Int where 2 <= it <= 12
type BusyHeight = Int where 1 <= it <= 7
type Guess = Int where 0 <= it <= 2
type Untileable = median | stripes | second_highest

// No border will do for any of these, and a blank grid shows no sign of that.
fn Untileable.run(self, grid: Grid<Int>) -> Grid<Int> {
  match self {
    :median => subtract_median(grid)
    :stripes => Grid.filled_by(grid.width, grid.height, (x, y) => grid.at(x, y) * (x % 4))
    :second_highest => {
      level = grid.cells.sorted().last_items(2)[0]
      Grid.filled_by(grid.width, grid.height, (x, y) => grid.at(x, y) - level)
    }
  }
}

test "a blank sample never gets a border offered that the others are too small to test" (
  kind: Untileable,
  width: BusyWidth,
  height: BusyHeight,
  guess: Guess,
  wraps: Bool,
  seed: Int,
) {
  set_time_limit(120s)

  edges: Edge<Int> = if wraps { :wrap } else { :clip }
  tiler = Tiler<Int> { border: Border.all(guess), x_edges: edges, y_edges: edges }
  samples = [noise(width, height, seed), Grid<Int>.filled(16, 14, 0)]
  options = Options<Int> {
    random_probes: 0,
    uneven_tilings: 0,
    probes_flat_grids: false,
    makes_up_samples: false,
  }

  report = examine(samples, tiler, (grid, _) => kind.run(grid), options) catch e {
    expect e is :untested_border(_)
    return
  }

  border = report.recommended else report.remedy?.border else Border {}
  (across, down) = (max(border.left, border.right), max(border.up, border.down))
  expect across == 0 or 2 * across + 2 <= samples[0].width
  expect down == 0 or 2 * down + 2 <= samples[0].height
}

// Blocks and thick strips each take more room.

test "a sample vouches for the whole blocks that it needs, if it can test them, and for no more" {
  // This can test the reach of 5, but not the 8 that covers it.
  large = tens()
  small = Grid<Int>.filled_by(20, 1, (x, _) => if x == 12 { 7 } else { large.at(x, 0) })
  (left, refused): (Size, Border?) =
    each((0, Border { left: 8 }), (1, Border { left: 8 }), (4, Border { left: 8 }), (5, none))

  // Every cell needs those on its left. Only a 7 takes the one that's five away.
  tiler = Tiler<Int> { border: Border {}, block: Block { width: 4 } }
  options = Options<Int> { makes_up_samples: false, probes_flat_grids: false }
  expect refused == refused_border([large, small], tiler, grid => {
    sums = box_sum(grid, Border { left })
    Grid<Int>.filled_by(grid.width, grid.height, (x, y) => {
      sums.at(x, y) + if grid.at(x, y) == 7 { grid.nearest(x - 5, y) } else { 0 }
    })
  }, options)
}

test "a block isn't offered if only a tiny sample needs its border" {
  // A 7 takes the cell two above it.
  report = examine([tens(), tiny()], tiler_of(0), (grid, _) => {
    clear_odd_columns(Grid<Int>.filled_by(grid.width, grid.height, (x, y) => {
      if grid.at(x, y) == 7 { grid.nearest(x, y - 2) } else { grid.at(x, y) }
    }))
  })

  expect periods(report) == [(:x, 2)] and report.remedy is none
}

// Adds 1 to every cell if the piece has 200 and 201 side by side, which no one disturbance makes.
fn flag_pair(grid: Grid<Int>) -> Grid<Int> {
  has_pair = any at in 1..grid.cells.size { grid.cells[at - 1] == 200 and grid.cells[at] == 201 }
  Grid.filled_by(grid.width, grid.height, (x, y) => grid.at(x, y) + Int(has_pair))
}

test "a border isn't recommended because it lets every thick strip see the middle of the sample" {
  // The pair is just off the center, which is probed.
  (sample, left) = (with_pair(land(each(63..70), 1), 28, 29), each(0, 30))
  options = Options<Int> { random_probes: 0, probes_flat_grids: false, makes_up_samples: false }
  thin = Tiler<Int> { border: Border { left, right: left } }
  thick = Tiler { ..thin, smallest_tile: TileSize { width: 12 } }
  expect examined([sample], thin, flag_pair, options).signs == [:unexplained]
  expect examined([sample], thick, flag_pair, options) fails :untested_border(_)
}

test "a need that only the tilings show is still met, if the sample has room to test it" {
  // A 201 looks for a 200 on its left, and the strips are cut between the two.
  options = Options<Int> { random_probes: 0, probes_flat_grids: false, makes_up_samples: false }
  tiler = Tiler<Int> { border: Border {}, smallest_tile: TileSize { width: 7 } }
  report = examined([with_pair(land(64, 1), 13, 14)], tiler, grid => {
    Grid<Int>.filled_by(
      grid.width,
      1,
      (x, y) => Int(grid.at(x, y) == 201 and grid.get(x - 1, y) == 200),
    )
  }, options)

  expect report.signs == [:narrow_border(Border { left: 1 }), :hidden_influence]
}

// With edges that wrap, a border of half the sample shows each tile nearly all of it.

fn torus(border: Size) -> Tiler<Int> {
  Tiler { border: Border.all(border), x_edges: :wrap, y_edges: :wrap }
}

test "a global operation isn't approved, nor recommended or offered a border, by a tiler that wraps" {
  set_time_limit(120s)

  var sample = land()
  sample.paste(10, 10, Grid.filled(3, 3, 200))
  tiler = each(torus(31), torus(1), Tiler { ..torus(31), borrows_corners: false })
  expect examine([sample], tiler, (grid, _) => below_second_highest(grid)) fails :untested_border(
    Border { left: 30, right: 31, up: 30, down: 31 }
  )
}

test "a blur whose reach the tolerance hides still passes on a roomy sample" {
  set_time_limit(120s)

  options = Options<Int> { tolerance: 1.0 }
  report = examine([land()], torus(5), (grid, _) => wrapping_mean(grid), options)
  expect report.is_enough() and report.recommended == Border.all(5)
  expect report.signs == [:hidden_influence]
}

test "a border that the observed reach calls for takes no larger a sample if it wraps" {
  report = examine([land(12, 12)], torus(5), (grid, _) => wrapping_mean(grid))
  expect report.is_enough() and report.signs == []
}

type Across = Int where 20 <= it <= 40
type Short = Int where 1 <= it <= 3
type Fraction = Int where 0 <= it <= 7

test "no tiler that wraps passes for a global operation, whatever the size, block, border and axis" (
  size: Across,
  at: Fraction,
  length: Short,
  eighths: Fraction,
  borrows_corners: Bool,
  is_turned: Bool,
) {
  set_time_limit(120s)

  var signal = land(size, 1)
  signal.paste(2 * at, 0, Grid.filled(3, 1, 200))
  width = (size / 2 - length) * (eighths + 1) / 8
  tiler = if is_turned {
    Tiler {
      ..torus(0),
      border: Border { up: width, down: width },
      block: Block { height: length },
      borrows_corners,
    }
  } else {
    Tiler {
      ..torus(0),
      border: Border { left: width, right: width },
      block: Block { width: length },
      borrows_corners,
    }
  }

  sample = if is_turned { transpose(signal) } else { signal }
  options = Options<Int> { random_probes: 0, uneven_tilings: 0, makes_up_samples: false }
  report = examine([sample], tiler, (grid, _) => below_second_highest(grid), options) catch e {
    expect e is :untested_border(_)
    return
  }

  expect report.recommended is none

  // A remedy that doesn't wrap needs only 2b + 2k, and then every tile can see the very middle.
  if report.remedy is some(other) {
    is_in_middle = 2 * at < size / 2 and 2 * at + 2 >= size.ceil_div(2)
    expect is_in_middle and other.x_edges is not :wrap and other.y_edges is not :wrap
  }
}

// A 201 looks for a 200 that's five to its left, going around, which no one disturbance shows.
fn is_trusted(samples: [Grid<Int>], block: Length, edges: Edge<Int> = :wrap) -> Bool {
  tiler = Tiler<Int> { border: Border { left: 8 }, x_edges: edges, block: Block { width: block } }
  options = Options<Int> { random_probes: 0, probes_flat_grids: false, makes_up_samples: false }
  report = examine(samples, tiler, (grid, _) => {
    Grid<Bool>.filled_by(
      grid.width,
      1,
      (x, y) => grid.at(x, y) == 201 and grid.at((x - 5).floor_mod(grid.width), y) == 200,
    )
  }, options) catch :untested_border(_) {
    return false
  }

  expect report.is_enough() and report.signs == [:hidden_influence]
  true
}

test "a hidden need of b is trusted from 4b + 2k across, in the sample that has it" {
  (block, size): (Length, Length) = each((1, 4 * 5 + 2), (2, 4 * 6 + 4))
  (roomy, cramped) = (with_pair(land(size, 1), 1, 6), with_pair(land(size - 1, 1), 1, 6))
  expect is_trusted([roomy], block) and is_trusted([land(9, 1), roomy], block)
  expect not is_trusted([cramped], block)
  expect not is_trusted([cramped, land(64, 1)], block)
  expect is_trusted([cramped], block, :clip)
}
