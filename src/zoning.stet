// Says what a wrong cell was near: a seam, a corner, the outer edge or none of those.
import ./block { Block, block_around }
import ./border { Border }
import ./grid { Grid, Length }
import ./survey { Survey }
import ./tiler { Edge, Tiler }
import ./tiling { Span, Tile }
import ./wrapping { own_reach }

// A cell is near a seam if it needs cells across it that its tile wasn't lent, and near the outer
// edge if it needs cells from beyond that. What it needs counts from the edges of its block.
pub table Zone | mark: Str | label: Str {
  // Near one seam.
  seam         | "#"       | "at seams"
  // Near two seams that cross, or in need of a corner that wasn't borrowed.
  corner       | "+"       | "at corners"
  // Near the outer edge alone. Unless something wraps, it's wrong with no seams too.
  outer_edge   | "E"       | "at the outer edge"
  // Near both, so either could be the cause. Or it's near the edge, but is right with no seams, and
  // the border is too narrow.
  seam_at_edge | "*"       | "where seams meet the edge"
  // Near neither, or near the edge but right with no seams. A wider border isn't likely to help.
  elsewhere    | "?"       | "elsewhere"
}

// What a tiler has past the grid's edges along one axis.
pub type Beyond = nothing | padding | far_side

// What zones go by, once it's known which tiler passes.
pub data ZoneBasis {
  // How far the operation looks.
  reach: Border,
  // Whether the tiler wraps, or influence does.
  is_wrapping: Bool = false,
  // Whether a border passed with the tiler's block, and the tiler's own doesn't cover it.
  needs_wider_border: Bool = false,
}

// What decides the zone of each cell of one sample, including what its tile was lent.
pub data Zoning {
  basis: ZoneBasis,
  // Which cells are right when the sample is run as one tile.
  right_uncut: Grid<Bool>,
  border: Border,
  lacks_corners: Bool,
  x_beyond: Beyond,
  y_beyond: Beyond,
  block: Block,
}

pub fn zoning_for<T: Copy + Owned>(
  tiler: Tiler<T>,
  basis: ZoneBasis,
  take right_uncut: Grid<Bool>,
) -> Zoning {
  Zoning {
    basis,
    right_uncut,
    border: tiler.border,
    lacks_corners: not tiler.borrows_corners,
    x_beyond: beyond(tiler.x_edges),
    y_beyond: beyond(tiler.y_edges),
    block: tiler.block,
  }
}

fn beyond<T: Copy + Owned>(edge: Edge<T>) -> Beyond {
  match edge {
    :clip => :nothing
    :wrap => :far_side
    else => :padding
  }
}

// The reach that sorts errors into zones when no border passes. Under a global influence every cell
// would be near everything, so there only the cells right beside a seam count as near it.
pub fn zoning_reach(survey: Survey, border: Border, limit: Border) -> Border {
  reach = own_reach(survey, limit)
  Border.by_side(side => {
    if reach.width(side) <= limit.width(side) { reach.width(side) } else { border.width(side) + 1 }
  })
}

// Whether a zone blames the outer edge just when the cell needs something past it, and a seam just
// when it needs something across one that its tile wasn't lent. That may lie past the edge too,
// unless the tiler clips. But unless something wraps, a cell that's right with no seams is never
// put at the outer edge alone.
pub spec fn Zoning.agrees(
  self,
  zone: Zone,
  x: Int,
  y: Int,
  tile: Tile,
  width: Int,
  height: Int,
) -> Bool {
  reach = @basis.reach
  (block_x, block_y) = (x - x % @block.width, y - y % @block.height)
  (left, right) = (block_x - reach.left, min(block_x + @block.width, width) - 1 + reach.right)
  (top, bottom) = (block_y - reach.up, min(block_y + @block.height, height) - 1 + reach.down)
  needs_beyond_edge = left < 0 or top < 0 or right >= width or bottom >= height
  (first_x, last_x) = if @x_beyond is :nothing {
    (max(left, 0), min(right, width - 1))
  } else {
    (left, right)
  }

  (first_y, last_y) = if @y_beyond is :nothing {
    (max(top, 0), min(bottom, height - 1))
  } else {
    (top, bottom)
  }

  was_lent_all = (tile.columns.start <= 0 or first_x >= tile.columns.start - @border.left)
    and (tile.rows.start <= 0 or first_y >= tile.rows.start - @border.up)
    and (tile.columns.end >= width or last_x < tile.columns.end + @border.right)
    and (tile.rows.end >= height or last_y < tile.rows.end + @border.down)
  crosses_x = max(left, 0) < tile.columns.start or min(right, width - 1) >= tile.columns.end
  crosses_y = max(top, 0) < tile.rows.start or min(bottom, height - 1) >= tile.rows.end
  wraps_x = @x_beyond is :far_side and (left < 0 or right >= width)
  wraps_y = @y_beyond is :far_side and (top < 0 or bottom >= height)
  needs_diagonal = (crosses_x and (crosses_y or wraps_y)) or (crosses_y and wraps_x)
  is_at_seam = not was_lent_all or (@lacks_corners and needs_diagonal)

  if needs_beyond_edge and not is_at_seam and not @basis.is_wrapping and @is_right_uncut(x, y) {
    return zone == if @basis.needs_wider_border { :seam_at_edge } else { :elsewhere }
  }

  (zone is :outer_edge | :seam_at_edge) == needs_beyond_edge
    and (zone is :seam | :corner | :seam_at_edge) == is_at_seam
}

pub spec fn Zoning.is_right_uncut(self, x: Int, y: Int) -> Bool {
  @right_uncut.has(x, y) and @right_uncut.at(x, y)
}

pub fn zone_of(x: Int, y: Int, tile: Tile, width: Length, height: Length, zoning: Zoning) -> Zone {
  require tile.has(x, y)

  claim zoning.agrees(result, x, y, tile, width, height)

  // With a single tile there are no seams to blame.
  claim if tile.columns == Span { start: 0, end: width }
      and tile.rows == Span { start: 0, end: height }
      and not zoning.is_right_uncut(x, y) {
    result is :outer_edge | :elsewhere
  }

  Zoning { basis, right_uncut, border, lacks_corners, x_beyond, y_beyond, block } = zoning
  reach = basis.reach
  (block_x, block_y) = (block_around(x, block.width, width), block_around(y, block.height, height))
  columns = Span { start: block_x.start - reach.left, end: block_x.end + reach.right }
  rows = Span { start: block_y.start - reach.up, end: block_y.end + reach.down }
  across = needs_along(columns, tile.columns, border.left, border.right, width, x_beyond)
  down = needs_along(rows, tile.rows, border.up, border.down, height, y_beyond)
  needs_corner =
    across.is_borrowed and down.is_borrowed and (across.crosses_seam or down.crosses_seam)
  is_at_corner = (across.is_short and down.is_short) or (lacks_corners and needs_corner)

  is_near_edge = across.is_past_edge or down.is_past_edge
  is_short = across.is_short or down.is_short

  // A cell that's right with no seams clears the edge of blame. If anything wraps it doesn't, since
  // only a single tile has the far side in reach.
  clears_edge = is_near_edge and not basis.is_wrapping and right_uncut.at(x, y)
  zone(is_near_edge, is_short, is_at_corner, clears_edge, basis.needs_wider_border)
}

table zone(
  is_near_edge: Bool,
  is_at_seam: Bool,
  is_at_corner: Bool,
  clears_edge: Bool,
  needs_wider_border: Bool,
) -> Zone {
  true  | false | false | false | _     => :outer_edge
  true  | false | false | true  | false => :elsewhere
  true  | _     | _     | _     | _     => :seam_at_edge
  false | _     | true  | _     | _     => :corner
  false | true  | false | _     | _     => :seam
  false | false | false | _     | _     => :elsewhere
}

// Where the positions that a cell needs along one axis lie.
data Needs {
  is_past_edge: Bool,
  crosses_seam: Bool,
  // Some are lent by a tile, across a seam or from the far side of the grid.
  is_borrowed: Bool,
  // Some are across a seam and beyond the border.
  is_short: Bool,
}

fn needs_along(
  needed: Span,
  interior: Span,
  before: Size,
  after: Size,
  size: Length,
  beyond: Beyond,
) -> Needs {
  inside = Span { start: max(needed.start, 0), end: min(needed.end, size) }
  is_past_edge = inside != needed
  crosses_seam = inside.start < interior.start or inside.end > interior.end

  // A border that starts at a seam can fall short of the padding, as well as of the grid's cells.
  wanted = if beyond is :nothing { inside } else { needed }
  is_short = (interior.start > 0 and wanted.start < interior.start - before)
    or (interior.end < size and wanted.end > interior.end + after)
  is_borrowed = crosses_seam or (is_past_edge and beyond is :far_side)
  Needs { is_past_edge, crosses_seam, is_borrowed, is_short }
}
