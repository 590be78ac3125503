import ./examples { add_stripes, box_sum, land, net, noise, pool, subtract_from_max }

type Small = Int where 1 <= it <= 20

test "a pattern that's tied to the piece is found on its axis, with its period" {
  samples = [noise(3, 3), noise(32, 8)]
  shift = find_shift(samples, :x, Border {}, 0.0, (grid, _) => add_stripes(grid))
  expect shift
    == Shift { sample: 1, axis: :x, distance: 1, changed: Point { x: 7, y: 0 }, period: 4 }
  expect find_shift(samples, :y, Border {}, 0.0, (grid, _) => add_stripes(grid)) is none
}

test "a gradient has no period" {
  shift = find_shift([noise(4, 32)], :y, Border {}, 0.0, (grid, _) => {
    Grid<Int>.filled_by(grid.width, grid.height, (x, y) => grid.at(x, y) + y)
  })

  expect shift is some(found) and found.axis == :y and found.period is none
}

test "a pattern that's tied to the whole grid isn't blamed" {
  expect find_shift([noise(32, 8)], :x, Border {}, 0.0, (grid, place) => {
    expect place.x >= 0 and place.x + grid.width <= place.grid_width
    add_stripes(grid, place.x)
  }) is none
}

test "neighbors and global values aren't taken for position" (
  width: Small,
  height: Small,
  axis: Axis,
) {
  samples = [noise(width, height)]
  box = Border { left: 5, right: 1, up: 0, down: 4 }
  expect find_shift(samples, axis, box, 0.0, (grid, _) => box_sum(grid, box)) is none
  expect find_shift(samples, axis, Border {}, 0.0, (grid, _) => subtract_from_max(grid)) is none
}

type Column = Int where 0 <= it < 64

test "a period is the pattern's own or none, wherever the samples are blank" (
  period: Small,
  start: Column,
  length: Small,
  small_width: Small,
) {
  band = Grid<Int>.filled_by(64, 1, (x, _) => Int(start <= x < start + length))
  shift = find_shift([noise(small_width, 1), band], :x, Border {}, 0.0, (grid, _) => {
    Grid<Int>.filled_by(grid.width, 1, (x, y) => grid.at(x, y) * (1 + x % period))
  })

  // Column 32 is compared at every shift, so there the period has to be found.
  if band.at(32, 0) == 1 and 2 <= period <= 16 { expect shift?.period == period }
  if shift?.period is some(found) { expect found == period }
}

test "shifts are whole blocks, so an operation on those blocks doesn't depend on position" {
  (sample, block) = (land(each(32..37), 33), Block { width: 4, height: 4 })
  expect find_shift([sample], each(Axis.all), Border.all(5), 0.0, (grid, _) => net(grid), block)
    is none
}

test "a reach of part of a block leaves all of that block out of the comparison" {
  // The first block of a piece is pooled with padding, and the second block looks at its last cell.
  (sample, block) = (noise(each(32..48), 1), Block { width: 8 })
  expect find_shift([sample], :x, Border { left: 9, right: 1 }, 0.0, (grid, _) => {
    pool(box_sum(pool(box_sum(grid, Border.all(1)), 8, 1), Border { left: 1 }), 8, 1)
  }, block) is none
}

test "a period is in cells, and can be up to 16 blocks" {
  (pattern, period): (Int, Size?) = each((8, 8), (6, 12), (64, 64), (68, none))
  shift = find_shift(
    [noise(512, 1)],
    :x,
    Border {},
    0.0,
    (grid, _) => {
      Grid<Int>.filled_by(grid.width, 1, (x, y) => grid.at(x, y) + x % pattern)
    },
    Block { width: 4 },
  )

  expect shift is some(found) and found.distance == 4 and found.period == period
}
