// Ways to cut a grid into tiles.
import random
import ./block { Block }
import ./border { Axis }
import ./grid { Length }

// The positions from start up to, but not including, end.
pub data Span { start: Int, end: Int }

pub fn Span.has(self, at: Int) -> Bool { @start <= at < @end }

pub fn Span.size(self) -> Int { @end - @start }

pub fn Span.nearest(self, at: Int) -> Int {
  require @start < @end

  at.clamp(@start, @end - 1)
}

// How far past the span's last position this one is, or if that's negative, before its first.
pub fn Span.offset_to(self, at: Int) -> Int {
  require @start < @end

  at - @nearest(at)
}

// A tile's interior, which is the part of the result that it's responsible for.
pub data Tile { columns: Span, rows: Span }

pub fn Tile.has(self, x: Int, y: Int) -> Bool { @columns.has(x) and @rows.has(y) }

pub spec fn Tile.is_inside(self, width: Int, height: Int) -> Bool {
  0 <= @columns.start < @columns.end <= width and 0 <= @rows.start < @rows.end <= height
}

pub spec fn Tile.is_apart_from(self, other: Tile) -> Bool {
  @columns.end <= other.columns.start
    or other.columns.end <= @columns.start
    or @rows.end <= other.rows.start
    or other.rows.end <= @rows.start
}

// The size of a tile's interior, in cells.
pub data TileSize { width: Length = 1, height: Length = 1 }

pub TileSize is Shown {
  fn text(self) -> Text { "{@width} x {@height}" }
}

pub fn TileSize.length(self, axis: Axis) -> Length {
  if axis is :x { @width } else { @height }
}

pub fn TileSize.fits_in(self, width: Int, height: Int) -> Bool {
  @width <= width and @height <= height
}

// The widths of the columns of tiles from the left, and the heights of their rows from the top.
// Since only sizes are stored, there's no way to write a gap or an overlap.
pub data Tiling { widths: List<Length>, heights: List<Length> }

// Tiles of one size, except where the grid's edges cut them short. The origin of that pattern is
// moved right by shift_x and down by shift_y.
pub fn Tiling.regular(
  width: Length,
  height: Length,
  tile_width: Length,
  tile_height: Length,
  shift_x: Int = 0,
  shift_y: Int = 0,
) -> Tiling {
  claim result.fits(width, height)
  claim result.widths.all(each => each <= tile_width)
    and result.heights.all(each => each <= tile_height)

  Tiling {
    widths: even_lengths(width, tile_width, shift_x),
    heights: even_lengths(height, tile_height, shift_y),
  }
}

// The whole grid as one tile.
pub fn Tiling.uncut(width: Length, height: Length) -> Tiling {
  Tiling { widths: [width], heights: [height] }
}

// Each block as a tile by itself, or as few of them together as the smallest tile allows.
pub fn Tiling.finest(width: Length, height: Length, block: Block, smallest: TileSize) -> Tiling {
  claim result.fits(width, height) and result.cuts_between(block)
  claim if smallest.fits_in(width, height) { result.has_none_under(smallest) }
  claim are_thinnest(result.widths, block.width, smallest.width)
    and are_thinnest(result.heights, block.height, smallest.height)

  blocks = Tiling.regular(width.ceil_div(block.width), height.ceil_div(block.height), 1, 1)
  lay_out(blocks, width, height, block, smallest)
}

pub fn Tiling.fits(self, width: Int, height: Int) -> Bool {
  @widths.sum() == width and @heights.sum() == height
}

// Whether every cut is between blocks. The last tiles end at the grid's edge, which isn't a cut.
pub fn Tiling.cuts_between(self, block: Block) -> Bool {
  (every i in 0..@widths.size - 1 { @widths[i] % block.width == 0 })
    and (every i in 0..@heights.size - 1 { @heights[i] % block.height == 0 })
}

// Whether no tile is narrower or shorter than this.
pub fn Tiling.has_none_under(self, smallest: TileSize) -> Bool {
  @widths.all(width => width >= smallest.width)
    and @heights.all(height => height >= smallest.height)
}

// Lists the tiles row by row.
pub fn Tiling.tiles(self) -> List<Tile> {
  // Each cell of the grid is in exactly one tile, and no tile has a cell that's outside it.
  claim every x: Int {
    every y: Int {
      result.count(tile => tile.has(x, y))
        == Int(0 <= x < @widths.sum() and 0 <= y < @heights.sum())
    }
  }

  claim every tile in result { tile.is_inside(@widths.sum(), @heights.sum()) }
  claim every tile in result {
    @widths.any(width => width == tile.columns.end - tile.columns.start)
      and @heights.any(height => height == tile.rows.end - tile.rows.start)
  }

  claim every tile in result {
    is_one_of(tile.columns, @widths) and is_one_of(tile.rows, @heights)
  }

  claim every j in 0..result.size {
    every i in 0..j { result[i].is_apart_from(result[j]) }
  }

  var tiles = List<Tile>(), top = 0
  for row, height in @heights {
    invariant top == @heights[..row].sum()
    invariant every tile in tiles {
      is_one_of(tile.columns, @widths) and is_one_of(tile.rows, @heights)
    }

    // Everything above `top` is covered once, and nothing else is covered yet.
    invariant every x: Int {
      every y: Int {
        tiles.count(tile => tile.has(x, y)) == Int(0 <= x < @widths.sum() and 0 <= y < top)
      }
    }

    rows = Span { start: top, end: top + height }
    var left = 0
    for column, width in @widths {
      invariant left == @widths[..column].sum()

      invariant every tile in tiles {
        tile.is_inside(@widths.sum(), top) or (tile.rows == rows and tile.is_inside(left, rows.end))
      }

      invariant every x: Int {
        every y: Int {
          tiles.count(tile => tile.has(x, y))
            == Int(0 <= x < @widths.sum() and 0 <= y < top) + Int(0 <= x < left and rows.has(y))
        }
      }

      tiles.push(Tile { columns: Span { start: left, end: left + width }, rows })
      left += width
    }

    top += height
  }

  tiles
}

// Whether it's where one of the lengths lies, when they're laid end to end.
pub spec fn is_one_of(span: Span, lengths: [Length]) -> Bool {
  any i in 0..lengths.size {
    span.start == lengths[..i].sum() and span.end == span.start + lengths[i]
  }
}

// Such a span starts between blocks, and ends between them or at the grid's edge.
pub proof fn span_is_on_blocks(span: Span, lengths: [Length], block: Length) {
  require is_one_of(span, lengths), every i in 0..lengths.size - 1 { lengths[i] % block == 0 }

  claim span.start % block == 0 and (span.end % block == 0 or span.end == lengths.sum())

  prove every i in 0..lengths.size { lengths[..i].sum() % block == 0 }
}

// Whether the columns of tiles are as thin as is allowed in one of the tilings, and the rows in
// another.
pub spec fn has_strips(tilings: [Tiling], block: Block, smallest: TileSize) -> Bool {
  tilings.any(tiling => are_thinnest(tiling.widths, block.width, smallest.width))
    and tilings.any(tiling => are_thinnest(tiling.heights, block.height, smallest.height))
}

// Whether none is longer than the fewest blocks that reach `least`. The last may also have what's
// left over, if that's too short to stand alone.
spec fn are_thinnest(lengths: [Length], block: Length, least: Length) -> Bool {
  every i, length in lengths {
    length <= least.round_up(block) + if i == lengths.size - 1 { least - 1 } else { 0 }
  }
}

// Whether some tiling has its last cut across as late as is allowed, and some its last cut down.
pub spec fn has_latest_cuts(tilings: [Tiling], block: Block, smallest: TileSize) -> Bool {
  tilings.any(tiling => is_cut_latest(tiling.widths, block.width, smallest.width))
    and tilings.any(tiling => is_cut_latest(tiling.heights, block.height, smallest.height))
}

// Whether the last length has no place between blocks with `least` cells of the axis on each side.
spec fn is_cut_latest(lengths: [Length], block: Length, least: Length) -> Bool {
  total = lengths.sum()
  lengths.last() is some(last)
    and every at in total - last + 1..total { at % block != 0 or at < least or total - at < least }
}

// The tilings that a sample of this size is tried with, without repeats.
pub fn tilings_to_try(
  width: Length,
  height: Length,
  uneven_count: Size,
  seed: Int,
  block: Block = Block {},
  smallest: TileSize = TileSize {},
) -> List<Tiling> {
  claim result.size >= 1
  claim every tiling in result { tiling.fits(width, height) and tiling.cuts_between(block) }
  claim if smallest.fits_in(width, height) {
    every tiling in result { tiling.has_none_under(smallest) }
  }

  claim has_strips(result, block, smallest)
  claim has_latest_cuts(result, block, smallest)

  (columns, rows) = (width.ceil_div(block.width), height.ceil_div(block.height))
  least = TileSize {
    width: smallest.width.ceil_div(block.width),
    height: smallest.height.ceil_div(block.height),
  }

  laid_out = tilings_in_blocks(columns, rows, least, uneven_count, seed)
    .map(counted => lay_out(counted, width, height, block, smallest))
  tilings = without_repeats(laid_out)

  // What's left over thickens the last strip, but an operation that mirrors needs the most border
  // where the last tile is thinnest.
  latest = Tiling {
    widths: cut_latest(width, block.width, smallest.width),
    heights: cut_latest(height, block.height, smallest.height),
  }

  is_tried = tilings.any(tiling => tiling.widths.last() == latest.widths.last())
    and tilings.any(tiling => tiling.heights.last() == latest.heights.last())
  if is_tried { tilings } else { tilings + [latest] }
}

// Cuts an axis in two as late as is allowed, if there's any place to.
fn cut_latest(total: Length, block: Length, least: Length) -> List<Length> {
  claim result.sum() == total and is_cut_latest(result, block, least)
  claim every i in 0..result.size - 1 { result[i] % block == 0 }
  claim if total >= least { result.all(length => length >= least) }

  first = (total - least) / block * block
  if first < least { [total] } else { [first, total - first] }
}

fn without_repeats(tilings: [Tiling]) -> List<Tiling> {
  claim every tiling in tilings { result.has(tiling) }
  claim every tiling in result { tilings.has(tiling) }

  var distinct = List<Tiling>()
  for tiling in tilings { distinct.push_unique(tiling) }
  distinct
}

// Turns a tiling that's counted in blocks into one in cells, without the cuts that would leave a
// tile under the smallest.
fn lay_out(
  counted: Tiling,
  width: Length,
  height: Length,
  block: Block,
  smallest: TileSize,
) -> Tiling {
  claim result.fits(width, height)
  claim result.cuts_between(block)
  claim if smallest.fits_in(width, height) { result.has_none_under(smallest) }
  claim if are_thinnest(counted.widths, 1, 1) {
    are_thinnest(result.widths, block.width, smallest.width)
  }

  claim if are_thinnest(counted.heights, 1, 1) {
    are_thinnest(result.heights, block.height, smallest.height)
  }

  widths = in_cells(counted.widths, block.width, width)
  heights = in_cells(counted.heights, block.height, height)
  Tiling {
    widths: join_short(widths, width, smallest.width, proof_only(block.width)),
    heights: join_short(heights, height, smallest.height, proof_only(block.height)),
  }
}

// Joins each length that's under `least` to the next, and what's left over to the last.
fn join_short(
  lengths: [Length],
  total: Length,
  least: Length,
  block: ProofOnly<Length>,
) -> List<Length> {
  require lengths.sum() == total
  proved require every i in 0..lengths.size - 1 { lengths[i] % block == 0 }

  spec are_blocks = lengths.all(length => length <= block)
  spec strip = least.round_up(block)

  claim result.sum() == total
  claim every i in 0..result.size - 1 { result[i] % block == 0 }
  claim if total >= least { result.all(length => length >= least) }
  claim if are_blocks { are_thinnest(result, block, least) }

  var joined = List<Length>(), next: Size = 0, rest = total
  for done, length in lengths {
    invariant joined.sum() + rest == total and joined.sum() + next == lengths[..done].sum()
    invariant done == lengths.size or next % block == 0
    invariant every each in joined { each >= least and each % block == 0 }
    invariant if are_blocks {
      joined.all(each => each <= strip) and (next < least or rest < strip + least)
    }

    next += length
    if next >= least and rest - next >= least {
      joined.push(next)
      (next, rest) = (0, rest - next)
    }
  }

  joined.push(rest)
  joined
}

// Turns counts of blocks into lengths. The last block is cut short at the total.
fn in_cells(counts: [Length], block: Length, total: Length) -> List<Length> {
  require counts.sum() == total.ceil_div(block)

  claim result.sum() == total and result.size == counts.size
  claim every i in 0..result.size - 1 { result[i] % block == 0 }
  claim every i in 0..result.size { result[i] <= counts[i] * block }

  var lengths = List<Length>(), rest: Size = total
  for done, count in counts {
    invariant lengths.size == done and lengths.sum() + rest == total
    invariant rest == max(total - counts[..done].sum() * block, 0)
    invariant every i in 0..done { lengths[i] <= counts[i] * block }
    invariant every i in 0..min(done, counts.size - 1) { lengths[i] % block == 0 }

    prove counts[..done].sum() + count + counts[done + 1..].sum() == counts.sum()
    prove if done < counts.size - 1 { counts[done + 1..].sum() >= 1 }
    prove if done < counts.size - 1 { count * block < rest }
    next = min(rest, count * block)
    lengths.push(next)
    rest -= next
  }

  lengths
}

// The same tilings, with every size counted in blocks, before any thin tiles are joined.
fn tilings_in_blocks(
  width: Length,
  height: Length,
  smallest: TileSize,
  uneven_count: Size,
  seed: Int,
) -> List<Tiling> {
  claim result.size >= 1
  claim every tiling in result { tiling.fits(width, height) }
  claim has_strips(result, Block {}, TileSize {})

  // A single tile has no seams, so it shows the outer edge by itself.
  var tilings: List<Tiling> = [Tiling.regular(width, height, width, height)]
  tilings.push_unique(Tiling.regular(width, height, width.ceil_div(2), height.ceil_div(2)))

  // Odd shifts put the seams off any even alignment that the operation may count on. Quarters
  // that had to be joined could lose just those seams, so they're at least the smallest tile.
  (across, down) =
    (max(width.ceil_div(4), smallest.width), max(height.ceil_div(4), smallest.height))
  for shift in [0, 1, 3] {
    tilings.push_unique(Tiling.regular(width, height, across, down, shift, shift))
  }

  var rng = random.new(seed)
  for _ in 0..uneven_count {
    widths = uneven_lengths(width, edit rng)
    heights = uneven_lengths(height, edit rng)
    tilings.push_unique(Tiling { widths, heights })
  }

  // Strips put a seam on each side of every block, so they cut through even a rare feature. They
  // cost the most, so they come last.
  tilings.push_unique(Tiling.regular(width, height, 1, height))
  tilings.push_unique(Tiling.regular(width, height, width, 1))
  tilings
}

fn even_lengths(total: Length, length: Length, shift: Int) -> List<Length> {
  claim result.sum() == total
  claim result.all(each => each <= length)

  first = shift.floor_mod(length)
  var lengths = List<Length>(), rest: Size = total
  while rest > 0 {
    next = min(rest, if lengths.is_empty() and first > 0 { first } else { length })
    lengths.push(next)
    rest -= next
  }

  lengths
}

// Some of the lengths are slivers, which are often narrower than their own borders.
fn uneven_lengths(total: Length, edit rng: random.Rng) -> List<Length> {
  claim result.sum() == total

  var lengths = List<Length>(), rest: Size = total
  while rest > 0 {
    invariant lengths.sum() + rest == total

    longest = if rng.below(4) == 0 { min(2, total.ceil_div(2)) } else { total.ceil_div(2) }
    next = min(rest, 1 + rng.below(longest))
    lengths.push(next)
    rest -= next
  }

  lengths
}
