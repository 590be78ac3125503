type Small = Int where 1 <= it <= 40

test "a shifted origin cuts the first and last tiles short" {
  expect Tiling.regular(10, 4, 4, 9) == Tiling { widths: [4, 4, 2], heights: [4] }
  expect Tiling.regular(10, 4, 4, 2, 1, -1) == Tiling { widths: [1, 4, 4, 1], heights: [1, 2, 1] }
}

test "every tried tiling covers each cell once" (width: Small, height: Small, seed: Int) {
  for tiling in tilings_to_try(width, height, 3, seed) {
    var visits = List.filled(width * height, 0)
    for tile in tiling.tiles() {
      for y in tile.rows.start..tile.rows.end {
        for x in tile.columns.start..tile.columns.end {
          expect 0 <= x < width
          visits[y * width + x] += 1
        }
      }
    }

    expect visits.all(count => count == 1)
  }
}

test "the tried tilings include a single tile, shifted origins, uneven tiles and strips" {
  tilings = tilings_to_try(32, 16, 4, 1)
  expect tilings.size == 11
  expect tilings[0] == Tiling { widths: [32], heights: [16] }
  expect tilings.has(Tiling { widths: [3, 8, 8, 8, 5], heights: [3, 4, 4, 4, 1] })
  expect tilings.any(tiling => Set.of(tiling.widths).size > 3)
  expect tilings.any(tiling => tiling.widths.size == 32)
  expect tilings.any(tiling => tiling.heights.size == 16)
}

test "the seed decides the uneven tilings" {
  expect tilings_to_try(32, 16, 4, 1) == tilings_to_try(32, 16, 4, 1)
  expect tilings_to_try(32, 16, 4, 1) != tilings_to_try(32, 16, 4, 2)
}

expect tilings_to_try(1, 1, 4, 1).size == 1

test "with a block, the tilings are those of the grid of blocks, cut short at its edge" {
  tilings = tilings_to_try(125, 31, 4, 1, Block { width: 4, height: 2 })
  expect tilings.map(tiling => Tiling {
    widths: tiling.widths.map(width => width.ceil_div(4)),
    heights: tiling.heights.map(height => height.ceil_div(2)),
  }) == tilings_to_try(32, 16, 4, 1)

  expect tilings.has(Tiling { widths: [12, 32, 32, 32, 17], heights: [6, 8, 8, 8, 1] })
}

test "every tile starts at a multiple of the block, even one that's larger than the grid" (
  width: Small,
  height: Small,
  block_width: Small,
  block_height: Small,
  seed: Int,
) {
  block = Block { width: block_width, height: block_height }
  for tiling in tilings_to_try(width, height, 3, seed, block) {
    expect tiling.fits(width, height)
    for tile in tiling.tiles() {
      expect tile.columns.start % block_width == 0 and tile.rows.start % block_height == 0
    }
  }
}

test "with a smallest tile, there are still halves, shifted origins, uneven tiles and strips" {
  tilings = tilings_to_try(64, 32, 4, 1, smallest: TileSize { width: 7, height: 3 })
  expect tilings.size == 12
  expect tilings[..5] == [
    Tiling { widths: [64], heights: [32] },
    Tiling { widths: [32, 32], heights: [16, 16] },
    Tiling { widths: [16, 16, 16, 16], heights: [8, 8, 8, 8] },
    Tiling { widths: [17, 16, 16, 15], heights: [9, 8, 8, 7] },
    Tiling { widths: [19, 16, 16, 13], heights: [3, 8, 8, 8, 5] },
  ]

  expect tilings[5..9].any(tiling => Set.of(tiling.widths).size > 3)
  expect tilings[9..] == [
    Tiling { widths: [7, 7, 7, 7, 7, 7, 7, 7, 8], heights: [32] },
    Tiling { widths: [64], heights: [3, 3, 3, 3, 3, 3, 3, 3, 3, 5] },
    Tiling { widths: [57, 7], heights: [29, 3] },
  ]
}

test "with a smallest tile of 1 x 1, the strips have the latest cuts, so no tiling is added" (
  width: Small,
  height: Small,
  lengths: [Few; 2],
  seed: Int,
) {
  block = Block { width: lengths[0], height: lengths[1] }
  counted = tilings_in_blocks(
    width.ceil_div(block.width),
    height.ceil_div(block.height),
    TileSize {},
    3,
    seed,
  )
  expect tilings_to_try(width, height, 3, seed, block).size == counted.size
}

// Takes the fewest blocks that will do, for as long as what's left will do too.
fn plain_strips(size: Length, block: Length, least: Length) -> List<Length> {
  var strip = block
  while strip < least { strip += block }
  var strips = List<Length>(), rest = size
  while rest - strip >= least {
    strips.push(strip)
    rest -= strip
  }

  strips + [rest]
}

type Few = Int where 1 <= it <= 9

test "no tile is under the smallest, no tiling is repeated, and strips are as thin as is allowed" (
  spare: [Small; 2],
  lengths: [Few; 2],
  least: [Few; 2],
  seed: Int,
) {
  (width, height) = (least[0] + spare[0] - 1, least[1] + spare[1] - 1)
  block = Block { width: lengths[0], height: lengths[1] }
  smallest = TileSize { width: least[0], height: least[1] }
  tilings = tilings_to_try(width, height, 3, seed, block, smallest)
  for tiling in tilings {
    expect tiling.fits(width, height) and tilings.count(other => other == tiling) == 1
    for tile in tiling.tiles() {
      expect tile.columns.size() >= smallest.width and tile.rows.size() >= smallest.height
      expect tile.columns.start % block.width == 0 and tile.rows.start % block.height == 0
    }
  }

  widths = plain_strips(width, block.width, smallest.width)
  heights = plain_strips(height, block.height, smallest.height)
  expect tilings.has(Tiling { widths, heights: [height] })
  expect tilings.has(Tiling { widths: [width], heights })
  expect Tiling.finest(width, height, block, smallest) == Tiling { widths, heights }
}

test "wherever there are two places to cut, two seams that are one block apart are tried" {
  (size, block, least): (Length, Length, Length) = (each(2..50), each(1..=3), each(1..=12))
  first = least.round_up(block)
  if first + block + least > size { return }

  tilings = tilings_to_try(size, 1, 0, 0, Block { width: block }, TileSize { width: least })
  seams = tilings.flat_map(tiling => tiling.tiles().map(tile => tile.columns.start))
  expect seams.any(at => at > 0 and seams.has(at + block))
}
