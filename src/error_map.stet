// Where a tiled result differs from the whole one, and what each wrong cell was near.
import ./border { Border }
import ./cell { Cell, Tolerance, distance }
import ./grid { Grid, Length }
import ./tiling { Span, Tile, Tiling }

// A cell is near a seam if it needs cells across it that its tile wasn't lent, and near the outer
// edge if it needs cells from beyond that.
pub table Zone | mark: Str | label: Str {
  // Near one seam.
  seam         | "#"       | "at seams"
  // Near two seams that cross, or in need of a corner that wasn't borrowed.
  corner       | "+"       | "at corners"
  outer_edge   | "E"       | "at the outer edge"
  // Near both, so either could be the cause.
  seam_at_edge | "*"       | "where seams meet the edge"
  // Near neither, so a wider border isn't likely to help.
  elsewhere    | "?"       | "elsewhere"
}

// What decides a cell's zone: how far the operation looks, and what its tile was lent.
pub data Zoning { reach: Border, border: Border, lacks_corners: Bool }

pub type ErrorMap {
  // How far off each cell is, even if that's within the tolerance.
  pub readonly differences: Grid<F64>,
  // The zone of each wrong cell, and none for each right one.
  pub readonly zones: Grid<Zone?>,
}

pub fn map_errors<U: Cell>(
  whole: Grid<U>,
  tiled: Grid<U>,
  tiling: Tiling,
  zoning: Zoning,
  tolerance: Tolerance,
) -> ErrorMap {
  require tiled.width == whole.width and tiled.height == whole.height
  require tiling.fits(whole.width, whole.height)

  (width, height) = (whole.width, whole.height)
  differences =
    Grid<F64>.filled_by(width, height, (x, y) => distance(whole.at(x, y), tiled.at(x, y)))
  var zones = Grid<Zone?>.filled(width, height, none)
  for tile in tiling.tiles() {
    for y in tile.rows.start..tile.rows.end {
      for x in tile.columns.start..tile.columns.end {
        if differences.at(x, y) > tolerance {
          zones.set(x, y, zone_of(x, y, tile, width, height, zoning))
        }
      }
    }
  }

  ErrorMap { differences, zones }
}

pub fn ErrorMap.wrong_count(self) -> Int { @zones.cells.count(zone => zone is not none) }

pub fn ErrorMap.count(self, zone: Zone) -> Int { @zones.cells.count(each => each == zone) }

// The largest difference among a zone's wrong cells, or none if it has none.
pub fn ErrorMap.worst(self, zone: Zone) -> F64? {
  var worst: F64? = none
  for at, difference in @differences.cells {
    if @zones.cells[at] == zone { worst = max(difference, worst else difference) }
  }

  worst
}

// Draws a line of text for each row, with a dot for a right cell and its zone's mark for a wrong
// one.
pub fn ErrorMap.picture(self) -> Text {
  var picture = ""
  for y in 0..@zones.height {
    if y > 0 { picture.push('\n') }
    for x in 0..@zones.width { picture.add(@zones.at(x, y)?.mark else ".") }
  }

  picture
}

fn zone_of(x: Int, y: Int, tile: Tile, width: Length, height: Length, zoning: Zoning) -> Zone {
  require tile.has(x, y)

  // The cells that this one may need.
  spec left = x - zoning.reach.left
  spec right = x + zoning.reach.right
  spec top = y - zoning.reach.up
  spec bottom = y + zoning.reach.down
  spec needs_beyond_edge = left < 0 or top < 0 or right >= width or bottom >= height
  spec was_lent_all = max(left, 0) >= tile.columns.start - zoning.border.left
    and max(top, 0) >= tile.rows.start - zoning.border.up
    and min(right, width - 1) < tile.columns.end + zoning.border.right
    and min(bottom, height - 1) < tile.rows.end + zoning.border.down

  claim (result is :outer_edge | :seam_at_edge) == needs_beyond_edge
  claim if not was_lent_all { result is :seam | :corner | :seam_at_edge }
  claim if was_lent_all and not zoning.lacks_corners { result is :outer_edge | :elsewhere }

  // With a single tile there are no seams to blame.
  claim if tile.columns == Span { start: 0, end: width }
      and tile.rows == Span { start: 0, end: height } {
    result is :outer_edge | :elsewhere
  }

  Zoning { reach, border, lacks_corners } = zoning
  columns = Span { start: x - reach.left, end: x + reach.right + 1 }
  rows = Span { start: y - reach.up, end: y + reach.down + 1 }
  is_near_edge = columns.start < 0 or columns.end > width or rows.start < 0 or rows.end > height
  is_short_across = is_short(columns, tile.columns, border.left, border.right, width)
  is_short_down = is_short(rows, tile.rows, border.up, border.down, height)
  needs_corner =
    is_short(columns, tile.columns, 0, 0, width) and is_short(rows, tile.rows, 0, 0, height)
  is_at_corner = (is_short_across and is_short_down) or (lacks_corners and needs_corner)

  zone(is_near_edge, is_short_across or is_short_down, is_at_corner)
}

table zone(is_near_edge: Bool, is_at_seam: Bool, is_at_corner: Bool) -> Zone {
  true  | false | false => :outer_edge
  true  | _     | _     => :seam_at_edge
  false | _     | true  => :corner
  false | true  | false => :seam
  false | false | false => :elsewhere
}

// Whether some needed position is inside the grid, but outside the tile and its border.
fn is_short(needed: Span, interior: Span, before: Size, after: Size, size: Length) -> Bool {
  max(needed.start, 0) < interior.start - before or min(needed.end, size) > interior.end + after
}
