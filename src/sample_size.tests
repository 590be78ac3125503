import ./examples { noise }
import ./tiling { Tiling }

test "the limit comes from the largest sample on each axis" {
  expect widest_testable([noise(10, 1), noise(3, 7)])
    == Border { left: 4, right: 4, up: 2, down: 2 }
  expect widest_testable([noise(1, 3)]) == Border {}
}

test "strips that are kept apart have no cell in common, and with cells for blocks that's exact" {
  (size, length, least): (Int, Int, Int) = (each(1..30), each(1..=3), each(1..=7))
  block = Block { width: length }
  tiler = Tiler<Int> { border: Border {}, block, smallest_tile: TileSize { width: least } }
  strips = Tiling.finest(size, 1, block, tiler.smallest_tile).widths
  for width in 1..15 {
    are_apart = strips[0] + width <= size - strips[strips.size - 1] - width
    is_kept = keeps_strips_apart(noise(size, 1), :x, width, tiler)
    if is_kept or length == 1 { expect is_kept == are_apart }
  }
}
