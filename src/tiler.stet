// Runs an operation on a whole grid, or tile by tile as the user's own program would.
import ./block { Block }
import ./border { Axis, Border }
import ./grid { Grid, Length }
import ./problem { Problem }
import ./tiling { Span, Tile, TileSize, Tiling, span_is_on_blocks }

// What a tile is given where its border would go past the grid's outer edge. The pictures show two
// cells of padding to the left of a row "abcd".
pub type Edge<T: Copy + Owned> =
  | clip         // No padding, so the operation meets the real edge.
  | nearest      // aa|abcd
  | reflect      // ba|abcd
  | mirror       // cb|abcd
  | wrap         // cd|abcd
  | constant(T)  // kk|abcd

// How tiles borrow their borders.
pub data Tiler<T: Copy + Owned> {
  border: Border,
  // At the grid's left and right edges.
  x_edges: Edge<T> = :clip,
  // At its top and bottom.
  y_edges: Edge<T> = :clip,
  // If false, nothing is borrowed from diagonal neighbors, as in a simulation that only exchanges
  // rows and columns. Those parts of the border repeat the interior's corner cell.
  borrows_corners: Bool = true,
  // Tiles are only cut between blocks of this size. The border needn't be whole blocks.
  block: Block = Block {},
  // No tile is narrower or shorter than this, not counting its border.
  smallest_tile: TileSize = TileSize {},
}

pub fn Tiler.edges(self, axis: Axis) -> Edge<T> {
  match axis {
    :x => @x_edges
    :y => @y_edges
  }
}

pub fn Tiler.wraps(self, axis: Axis) -> Bool { @edges(axis) is :wrap }

pub fn Tiler.description(self) -> Text {
  corners = if @borrows_corners { "" } else { "; no corners" }
  block = if @block == Block {} { "" } else { "; block {@block}" }
  smallest = if @smallest_tile == TileSize {} { "" } else { "; smallest tile {@smallest_tile}" }
  edges = "x edges {edge_name(@x_edges)}, y edges {edge_name(@y_edges)}"
  "border {@border}; {edges}{corners}{block}{smallest}"
}

fn edge_name<T: Copy + Owned>(edge: Edge<T>) -> Str {
  match edge {
    :clip => "clip"
    :nearest => "nearest"
    :reflect => "reflect"
    :mirror => "mirror"
    :wrap => "wrap"
    :constant(_) => "constant"
  }
}

// Where the piece that an operation is given lies in the whole grid. (x, y) is the piece's first
// cell, border included, so it's negative if that cell is padding.
pub data Place { x: Int, y: Int, grid_width: Length, grid_height: Length }

// Where a column or a row of a piece comes from.
type Source<T: Copy + Owned> = own(Int) | borrowed(Int) | padded(Int) | constant(T)

pub fn run_whole<T: Copy + Owned, U: Copy + Owned, E>(
  grid: Grid<T>,
  operation: fn(Grid<T>, Place) -> Grid<U> fails E,
) -> Grid<U> fails Problem | E {
  // What every tiling is compared with is the operation's own result for the whole grid.
  claim if succeeds {
    identical(result, operation(grid, Place {
      x: 0,
      y: 0,
      grid_width: grid.width,
      grid_height: grid.height,
    }))
  }

  run_piece(grid, Place { x: 0, y: 0, grid_width: grid.width, grid_height: grid.height }, operation)
}

// Runs the operation on each tile with its border, and joins the interiors of the results.
pub fn run_tiled<T: Copy + Owned, U: Copy + Owned, E>(
  grid: Grid<T>,
  tiling: Tiling,
  tiler: Tiler<T>,
  operation: fn(Grid<T>, Place) -> Grid<U> fails E,
) -> Grid<U> fails Problem | E {
  claim (fails :tiling_does_not_fit) == not tiling.fits(grid.width, grid.height)
  claim (fails :tiling_splits_block)
    == (tiling.fits(grid.width, grid.height) and not tiling.cuts_between(tiler.block))
  claim (fails :tile_too_small)
    == (tiling.fits(grid.width, grid.height)
      and tiling.cuts_between(tiler.block)
      and not tiling.has_none_under(tiler.smallest_tile))
  claim if succeeds { result.width == grid.width and result.height == grid.height }

  claim before run_piece<T, U>(piece, _, _) {
    tiler.smallest_tile.fits_in(piece.width, piece.height)
  }

  // Each cell is in exactly one tile, and holds what the operation gave for it in that tile.
  claim if succeeds {
    every y in 0..grid.height {
      every x in 0..grid.width { tiling.tiles().count(tile => tile.has(x, y)) == 1 }
    }
  }

  claim if succeeds {
    every tile in tiling.tiles() {
      run_tile(grid, tile, tiler, operation) returns _
        and holds(result, tile, run_tile(grid, tile, tiler, operation))
    }
  }

  if not tiling.fits(grid.width, grid.height) { fail Problem.tiling_does_not_fit }
  if not tiling.cuts_between(tiler.block) { fail Problem.tiling_splits_block }
  if not tiling.has_none_under(tiler.smallest_tile) { fail Problem.tile_too_small }

  tiles = tiling.tiles()
  var joined: Grid<U>? = none
  for done, tile in tiles {
    invariant (joined is none) == (done == 0)
    invariant if joined is some(so_far) {
      so_far.width == grid.width and so_far.height == grid.height
    }

    invariant if joined is some(so_far) {
      every i in 0..done {
        run_tile(grid, tiles[i], tiler, operation) returns _
          and holds(so_far, tiles[i], run_tile(grid, tiles[i], tiler, operation))
      }
    }

    interior = run_tile(grid, tile, tiler, operation)
    if joined is none {
      joined = Grid.filled(grid.width, grid.height, interior.at(0, 0))
    }

    if edit joined is some(result) { result.paste(tile.columns.start, tile.rows.start, interior) }
  }

  joined else panic("a tiling that fits a grid has a tile")
}

// Whether the tile's cells in the grid are those of `interior`.
pub spec fn holds<U: Copy + Owned>(grid: Grid<U>, tile: Tile, interior: Grid<U>) -> Bool {
  tile.is_inside(grid.width, grid.height)
    and interior.width == tile.columns.size()
    and interior.height == tile.rows.size()
    and every y in tile.rows.start..tile.rows.end {
      every x in tile.columns.start..tile.columns.end {
        identical(grid.at(x, y), interior.at(x - tile.columns.start, y - tile.rows.start))
      }
    }
}

// Returns the operation's result for one tile's interior.
pub fn run_tile<T: Copy + Owned, U: Copy + Owned, E>(
  grid: Grid<T>,
  tile: Tile,
  tiler: Tiler<T>,
  operation: fn(Grid<T>, Place) -> Grid<U> fails E,
) -> Grid<U> fails Problem | E {
  claim if succeeds {
    result.width == tile.columns.size() and result.height == tile.rows.size()
  }

  // The border is cut off again, and nothing is shifted.
  claim if succeeds and tile.is_inside(grid.width, grid.height) {
    (piece, place) = cut_piece(grid, tile, tiler)
    output = operation(piece, place)
    every y in 0..result.height {
      every x in 0..result.width {
        identical(
          result.at(x, y),
          output.at(tile.columns.start - place.x + x, tile.rows.start - place.y + y),
        )
      }
    }
  }

  (piece, place) = cut_piece(grid, tile, tiler)
  output = run_piece(piece, place, operation)
  left = tile.columns.start - place.x
  top = tile.rows.start - place.y
  Grid.filled_by(tile.columns.size(), tile.rows.size(), (x, y) => output.at(left + x, top + y))
}

// Every call of the user's operation goes through here.
pub fn run_piece<T: Copy + Owned, U: Copy + Owned, E>(
  piece: Grid<T>,
  place: Place,
  operation: fn(Grid<T>, Place) -> Grid<U> fails E,
) -> Grid<U> fails Problem | E {
  claim if succeeds { identical(result, operation(piece, place)) }
  claim if succeeds {
    result.width == piece.width and result.height == piece.height
  }

  output = operation(piece, place)
  if output.width != piece.width or output.height != piece.height {
    fail Problem.size_changed((piece.width, piece.height), (output.width, output.height))
  }

  output
}

// Copies a tile and its border out of the grid.
fn cut_piece<T: Copy + Owned>(grid: Grid<T>, tile: Tile, tiler: Tiler<T>) -> (Grid<T>, Place) {
  spec cut = result.0
  spec at = result.1
  spec left = tile.columns.start - tiler.border.left
  spec right = tile.columns.end + tiler.border.right
  spec top = tile.rows.start - tiler.border.up
  spec bottom = tile.rows.end + tiler.border.down

  // The piece is the tile and its border, no more and no less.
  claim at.grid_width == grid.width and at.grid_height == grid.height
  claim (at.x, at.x + cut.width)
    == if tiler.x_edges is :clip { (max(left, 0), min(right, grid.width)) } else { (left, right) }
  claim (at.y, at.y + cut.height)
    == if tiler.y_edges is :clip { (max(top, 0), min(bottom, grid.height)) } else { (top, bottom) }

  // Apart from padding and corners that aren't borrowed, its cells are the grid's at that place.
  claim every row in 0..cut.height {
    every column in 0..cut.width {
      (x, y) = (at.x + column, at.y + row)
      if grid.has(x, y) and (tiler.borrows_corners or tile.columns.has(x) or tile.rows.has(y)) {
        identical(cut.at(column, row), grid.at(x, y))
      }
    }
  }

  border = tiler.border
  across = widen(tile.columns, border.left, border.right, grid.width, tiler.x_edges)
  down = widen(tile.rows, border.up, border.down, grid.height, tiler.y_edges)
  columns = sources(across, tile.columns, grid.width, tiler.x_edges)
  rows = sources(down, tile.rows, grid.height, tiler.y_edges)

  piece = Grid<T>.filled_by(columns.size, rows.size, (column, row) => {
    match (columns[column], rows[row]) {
      (_, :constant(value)) | (:constant(value), _) => value
      (:borrowed(_), :borrowed(_)) if not tiler.borrows_corners => {
        grid.at(tile.columns.nearest(across.start + column), tile.rows.nearest(down.start + row))
      }
      (:own(x) | :borrowed(x) | :padded(x), :own(y) | :borrowed(y) | :padded(y)) => grid.at(x, y)
    }
  })

  (
    piece,
    Place { x: across.start, y: down.start, grid_width: grid.width, grid_height: grid.height },
  )
}

// Whatever the border and the edges, no piece of a tiling is smaller than its smallest tile.
pub proof fn pieces_hold_smallest_tile<T: Copy + Owned>(
  grid: Grid<T>,
  tiling: Tiling,
  tile: Tile,
  tiler: Tiler<T>,
) {
  require tiling.fits(grid.width, grid.height) and tiling.has_none_under(tiler.smallest_tile)
  require tiling.tiles().has(tile)

  claim if cut_piece(grid, tile, tiler) returns (piece, _) {
    tiler.smallest_tile.fits_in(piece.width, piece.height)
  }
}

// With a border of whole blocks, every piece of a tiling starts at a multiple of the block. It's
// whole blocks across too, along each axis where the grid is.
pub proof fn pieces_stay_on_blocks<T: Copy + Owned>(
  grid: Grid<T>,
  tiling: Tiling,
  tile: Tile,
  tiler: Tiler<T>,
) {
  require tiling.fits(grid.width, grid.height) and tiling.cuts_between(tiler.block)
  require tiling.tiles().has(tile) and tiler.block.divides(tiler.border)

  spec block = tiler.block

  claim if cut_piece(grid, tile, tiler) returns (piece, place) {
    place.x % block.width == 0
      and place.y % block.height == 0
      and (piece.width % block.width == 0 or grid.width % block.width != 0)
      and (piece.height % block.height == 0 or grid.height % block.height != 0)
  }

  span_is_on_blocks(tile.columns, tiling.widths, block.width)
  span_is_on_blocks(tile.rows, tiling.heights, block.height)
  widening_keeps_blocks(
    tile.columns, tiler.border.left, tiler.border.right, grid.width, block.width,
  )
  widening_keeps_blocks(tile.rows, tiler.border.up, tiler.border.down, grid.height, block.height)
}

// That holds whether the border is cut short at the grid's edges or not.
proof fn widening_keeps_blocks(span: Span, before: Size, after: Size, size: Length, block: Length) {
  require span.start % block == 0 and (span.end % block == 0 or span.end == size)
  require before % block == 0 and after % block == 0

  spec start = span.start - before
  spec end = span.end + after

  claim start % block == 0 and max(start, 0) % block == 0
  claim if size % block == 0 {
    (end - start) % block == 0 and (min(end, size) - max(start, 0)) % block == 0
  }

  if size % block == 0 {
    multiples_add_up(span.end, after, block)
    multiples_add_up(min(end, size), max(start, 0), block)
  }
}

proof fn multiples_add_up(a: Int, b: Int, block: Length) {
  require a % block == 0 and b % block == 0

  claim (a + b) % block == 0 and (a - b) % block == 0
}

fn widen<T: Copy + Owned>(
  span: Span,
  before: Size,
  after: Size,
  size: Length,
  edge: Edge<T>,
) -> Span {
  wide = Span { start: span.start - before, end: span.end + after }
  if edge is :clip { Span { start: max(wide.start, 0), end: min(wide.end, size) } } else { wide }
}

fn sources<T: Copy + Owned>(
  wide: Span,
  interior: Span,
  size: Length,
  edge: Edge<T>,
) -> List<Source<T>> {
  List.filled_by(wide.size(), offset => source(wide.start + offset, interior, size, edge))
}

// A border can be wider than the grid, so each pattern repeats.
fn source<T: Copy + Owned>(at: Int, interior: Span, size: Length, edge: Edge<T>) -> Source<T> {
  if interior.has(at) { return :own(at) }
  if 0 <= at < size { return :borrowed(at) }

  match edge {
    :clip => panic("a clipped border stays inside the grid")
    :nearest => :padded(at.clamp(0, size - 1))
    :reflect => :padded(min(at.floor_mod(2 * size), (-1 - at).floor_mod(2 * size)))
    :mirror if size == 1 => :padded(0)
    :mirror => :padded(min(at.floor_mod(2 * size - 2), (-at).floor_mod(2 * size - 2)))
    :wrap => :borrowed(at.floor_mod(size))
    :constant(value) => :constant(value)
  }
}
