// With edges that wrap, a border of half the sample shows each tile nearly all of it.
import seams { Block, Border, Edge, Grid, Length, Options, Tiler, examine }
import /src/examples { below_second_highest, land, transpose, with_pair, wrapping_mean }

fn torus(border: Size) -> Tiler<Int> {
  Tiler { border: Border.all(border), x_edges: :wrap, y_edges: :wrap }
}

test "a global operation isn't approved, nor recommended or offered a border, by a tiler that wraps" {
  set_time_limit(120s)

  var sample = land()
  sample.paste(10, 10, Grid.filled(3, 3, 200))
  tiler = each(torus(31), torus(1), Tiler { ..torus(31), borrows_corners: false })
  expect examine([sample], tiler, (grid, _) => below_second_highest(grid)) fails :untested_border(
    Border { left: 30, right: 31, up: 30, down: 31 }
  )
}

test "a blur whose reach the tolerance hides still passes on a roomy sample" {
  set_time_limit(120s)

  options = Options<Int> { tolerance: 1.0 }
  report = examine([land()], torus(5), (grid, _) => wrapping_mean(grid), options)
  expect report.is_enough() and report.recommended == Border.all(5)
  expect report.signs == [:hidden_influence]
}

test "a border that the observed reach calls for takes no larger a sample if it wraps" {
  report = examine([land(12, 12)], torus(5), (grid, _) => wrapping_mean(grid))
  expect report.is_enough() and report.signs == []
}

type Across = Int where 20 <= it <= 40
type Short = Int where 1 <= it <= 3
type Fraction = Int where 0 <= it <= 7

test "no tiler that wraps passes for a global operation, whatever the size, block, border and axis" (
  size: Across,
  at: Fraction,
  length: Short,
  eighths: Fraction,
  borrows_corners: Bool,
  is_turned: Bool,
) {
  set_time_limit(120s)

  var signal = land(size, 1)
  signal.paste(2 * at, 0, Grid.filled(3, 1, 200))
  width = (size / 2 - length) * (eighths + 1) / 8
  tiler = if is_turned {
    Tiler {
      ..torus(0),
      border: Border { up: width, down: width },
      block: Block { height: length },
      borrows_corners,
    }
  } else {
    Tiler {
      ..torus(0),
      border: Border { left: width, right: width },
      block: Block { width: length },
      borrows_corners,
    }
  }

  sample = if is_turned { transpose(signal) } else { signal }
  options = Options<Int> { random_probes: 0, uneven_tilings: 0, makes_up_samples: false }
  report = examine([sample], tiler, (grid, _) => below_second_highest(grid), options) catch e {
    expect e is :untested_border(_)
    return
  }

  expect report.recommended is none

  // A remedy that doesn't wrap needs only 2b + 2k, and then every tile can see the very middle.
  if report.remedy is some(other) {
    is_in_middle = 2 * at < size / 2 and 2 * at + 2 >= size.ceil_div(2)
    expect is_in_middle and other.x_edges is not :wrap and other.y_edges is not :wrap
  }
}

// A 201 looks for a 200 that's five to its left, going around, which no one disturbance shows.
fn is_trusted(samples: [Grid<Int>], block: Length, edges: Edge<Int> = :wrap) -> Bool {
  tiler = Tiler<Int> { border: Border { left: 8 }, x_edges: edges, block: Block { width: block } }
  options = Options<Int> { random_probes: 0, probes_flat_grids: false, makes_up_samples: false }
  report = examine(samples, tiler, (grid, _) => {
    Grid<Bool>.filled_by(
      grid.width,
      1,
      (x, y) => grid.at(x, y) == 201 and grid.at((x - 5).floor_mod(grid.width), y) == 200,
    )
  }, options) catch :untested_border(_) {
    return false
  }

  expect report.is_enough() and report.signs == [:hidden_influence]
  true
}

test "a hidden need of b is trusted from 4b + 2k across, in the sample that has it" {
  (block, size): (Length, Length) = each((1, 4 * 5 + 2), (2, 4 * 6 + 4))
  (roomy, cramped) = (with_pair(land(size, 1), 1, 6), with_pair(land(size - 1, 1), 1, 6))
  expect is_trusted([roomy], block) and is_trusted([land(9, 1), roomy], block)
  expect not is_trusted([cramped], block)
  expect not is_trusted([cramped, land(64, 1)], block)
  expect is_trusted([cramped], block, :clip)
}
