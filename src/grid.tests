test "cells are stored row by row" {
  var grid = Grid<Int>.filled_by(3, 2, (x, y) => 10 * y + x)
  expect grid.cells == [0, 1, 2, 10, 11, 12]
  grid.set(2, 0, 7)
  expect grid.at(2, 0) == 7 and grid.at(0, 1) == 10
}

test "a place outside the grid doesn't spill into the next row" {
  grid = Grid<Int>.filled_by(3, 2, (x, y) => 10 * y + x)
  expect grid.get(3, 0) is none and grid.get(-1, 1) is none and grid.get(2, 1) == 12
  expect grid.nearest(3, 0) == 2 and grid.nearest(-5, 9) == 10
}

test "cells that don't fill the rectangle are refused" {
  expect Grid<Int>.of_cells(2, 1, [4, 5])?.cells == [4, 5]
  expect Grid<Int>.of_cells(2, 2, [4, 5]) is none
  expect Grid<Int>.of_cells(-2, -1, [4, 5]) is none
  expect Grid<Int>.of_cells(0, 0, []) is none
  expect Grid<Int>.of_cells(1 << 40, 1 << 40, [4]) is none
}
