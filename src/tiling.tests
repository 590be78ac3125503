type Small = Int where 1 <= it <= 40

test "a shifted origin cuts the first and last tiles short" {
  expect Tiling.regular(10, 4, 4, 9) == Tiling { widths: [4, 4, 2], heights: [4] }
  expect Tiling.regular(10, 4, 4, 2, 1, -1) == Tiling { widths: [1, 4, 4, 1], heights: [1, 2, 1] }
}

test "every tried tiling covers each cell once" (width: Small, height: Small, seed: Int) {
  for tiling in tilings_to_try(width, height, 3, seed) {
    var visits = List.filled(width * height, 0)
    for tile in tiling.tiles() {
      for y in tile.rows.start..tile.rows.end {
        for x in tile.columns.start..tile.columns.end {
          expect 0 <= x < width
          visits[y * width + x] += 1
        }
      }
    }

    expect visits.all(count => count == 1)
  }
}

test "the tried tilings include a single tile, shifted origins, uneven tiles and strips" {
  tilings = tilings_to_try(32, 16, 4, 1)
  expect tilings.size == 11
  expect tilings[0] == Tiling { widths: [32], heights: [16] }
  expect tilings.has(Tiling { widths: [3, 8, 8, 8, 5], heights: [3, 4, 4, 4, 1] })
  expect tilings.any(tiling => Set.of(tiling.widths).size > 3)
  expect tilings.any(tiling => tiling.widths.size == 32)
  expect tilings.any(tiling => tiling.heights.size == 16)
}

test "the seed decides the uneven tilings" {
  expect tilings_to_try(32, 16, 4, 1) == tilings_to_try(32, 16, 4, 1)
  expect tilings_to_try(32, 16, 4, 1) != tilings_to_try(32, 16, 4, 2)
}

expect tilings_to_try(1, 1, 4, 1).size == 1

test "with a block, the tilings are those of the grid of blocks, cut short at its edge" {
  tilings = tilings_to_try(125, 31, 4, 1, Block { width: 4, height: 2 })
  expect tilings.map(tiling => Tiling {
    widths: tiling.widths.map(width => width.ceil_div(4)),
    heights: tiling.heights.map(height => height.ceil_div(2)),
  }) == tilings_to_try(32, 16, 4, 1)

  expect tilings.has(Tiling { widths: [12, 32, 32, 32, 17], heights: [6, 8, 8, 8, 1] })
}

test "every tile starts at a multiple of the block, even one that's larger than the grid" (
  width: Small,
  height: Small,
  block_width: Small,
  block_height: Small,
  seed: Int,
) {
  block = Block { width: block_width, height: block_height }
  for tiling in tilings_to_try(width, height, 3, seed, block) {
    expect tiling.fits(width, height)
    for tile in tiling.tiles() {
      expect tile.columns.start % block_width == 0 and tile.rows.start % block_height == 0
    }
  }
}
