// Where a tiled result differs from the whole one, and what each wrong cell was near.
import ./cell { Cell, Tolerance, differs, distance }
import ./grid { Grid }
import ./tiling { Tile, Tiling }
import ./zoning { Zone, Zoning, zone_of }

pub type ErrorMap {
  // How far off each cell is, even if that's within the tolerance.
  pub readonly differences: Grid<F64>,
  // The zone of each wrong cell, and none for each right one.
  pub readonly zones: Grid<Zone?>,
}

// Whether the map has each cell's difference, and marks exactly the cells that differ.
pub spec fn is_map_of<U: Cell>(
  errors: ErrorMap,
  whole: Grid<U>,
  tiled: Grid<U>,
  tolerance: Tolerance,
) -> Bool {
  tiled.has_size(whole.width, whole.height)
    and errors.differences.has_size(whole.width, whole.height)
    and errors.zones.has_size(whole.width, whole.height)
    and every y in 0..whole.height {
      every x in 0..whole.width {
        identical(errors.differences.at(x, y), distance(whole.at(x, y), tiled.at(x, y)))
          and (errors.zones.at(x, y) is not none)
            == differs(whole.at(x, y), tiled.at(x, y), tolerance)
      }
    }
}

// Whether each of the tile's wrong cells is in the right zone.
pub spec fn is_zoned(errors: ErrorMap, tile: Tile, zoning: Zoning) -> Bool {
  every y in 0..errors.zones.height {
    every x in 0..errors.zones.width {
      if tile.has(x, y) and errors.zones.at(x, y) is some(zone) {
        zoning.agrees(zone, x, y, tile, errors.zones.width, errors.zones.height)
      }
    }
  }
}

// Whether each cell that the map puts at the outer edge alone is wrong in this other result too.
pub spec fn is_edge_wrong_in<U: Cell>(
  errors: ErrorMap,
  whole: Grid<U>,
  other: Grid<U>,
  tolerance: Tolerance,
) -> Bool {
  errors.zones.has_size(whole.width, whole.height)
    and other.has_size(whole.width, whole.height)
    and every y in 0..whole.height {
      every x in 0..whole.width {
        if errors.zones.at(x, y) == :outer_edge {
          differs(whole.at(x, y), other.at(x, y), tolerance)
        }
      }
    }
}

// Each cell is in some tile, so none that's right with no seams is left at the outer edge.
pub proof fn edge_is_spared(errors: ErrorMap, tiling: Tiling, zoning: Zoning) {
  require tiling.fits(errors.zones.width, errors.zones.height) and not zoning.basis.is_wrapping
  require every tile in tiling.tiles() { is_zoned(errors, tile, zoning) }

  claim every y in 0..errors.zones.height {
    every x in 0..errors.zones.width {
      if errors.zones.at(x, y) == :outer_edge { not zoning.is_right_uncut(x, y) }
    }
  } by {
    prove tiling.tiles().count(tile => tile.has(x, y)) == 1
    if tiling.tiles().first_where(tile => tile.has(x, y)) is some(tile) {
      prove is_zoned(errors, tile, zoning)
    }
  }
}

pub fn map_errors<U: Cell>(
  whole: Grid<U>,
  tiled: Grid<U>,
  tiling: Tiling,
  zoning: Zoning,
  tolerance: Tolerance,
) -> ErrorMap {
  require tiled.width == whole.width and tiled.height == whole.height
  require tiling.fits(whole.width, whole.height)

  claim is_map_of(result, whole, tiled, tolerance)
  claim every tile in tiling.tiles() { is_zoned(result, tile, zoning) }

  (width, height) = (whole.width, whole.height)
  differences =
    Grid<F64>.filled_by(width, height, (x, y) => distance(whole.at(x, y), tiled.at(x, y)))
  var zones = Grid<Zone?>.filled(width, height, none)
  tiles = tiling.tiles()
  for done, tile in tiles {
    invariant zones.has_size(whole.width, whole.height)
    invariant every y in 0..height {
      every x in 0..width {
        if zones.at(x, y) is not none { differences.at(x, y) > tolerance }
      }
    }

    invariant every i in 0..done {
      every y in 0..height {
        every x in 0..width {
          if tiles[i].has(x, y) and differences.at(x, y) > tolerance {
            zones.at(x, y) is some(zone) and zoning.agrees(zone, x, y, tiles[i], width, height)
          }
        }
      }
    }

    mark_tile(edit zones, differences, tile, zoning, tolerance)
  }

  ErrorMap { differences, zones }
}

// Gives a zone to each of the tile's wrong cells.
fn mark_tile(
  edit zones: Grid<Zone?>,
  differences: Grid<F64>,
  tile: Tile,
  zoning: Zoning,
  tolerance: Tolerance,
) {
  proved require zones.has_size(differences.width, differences.height)
    and tile.is_inside(differences.width, differences.height)

  claim zones.has_size(differences.width, differences.height)
  claim every y in 0..zones.height {
    every x in 0..zones.width {
      if tile.has(x, y) and differences.at(x, y) > tolerance {
        zones.at(x, y) is some(zone) and zoning.agrees(zone, x, y, tile, zones.width, zones.height)
      } else {
        zones.at(x, y) == (old zones).at(x, y)
      }
    }
  }

  for y in tile.rows.start..tile.rows.end {
    for x in tile.columns.start..tile.columns.end {
      invariant every row in 0..zones.height {
        every column in 0..zones.width {
          is_done = row < y or (row == y and column < x)
          if is_done and tile.has(column, row) and differences.at(column, row) > tolerance {
            zones.at(column, row) is some(zone)
              and zoning.agrees(zone, column, row, tile, zones.width, zones.height)
          } else {
            zones.at(column, row) == (old zones).at(column, row)
          }
        }
      }

      if differences.at(x, y) > tolerance {
        zones.set(x, y, zone_of(x, y, tile, zones.width, zones.height, zoning))
      }
    }
  }
}

pub fn ErrorMap.wrong_count(self) -> Int {
  claim (result == 0) == @is_clean()

  // Each wrong cell is counted in one zone.
  claim result
    == @count(:seam)
      + @count(:corner)
      + @count(:outer_edge)
      + @count(:seam_at_edge)
      + @count(:elsewhere)

  prove if @is_clean() {
    every at in 0..@zones.cells.size { @zones.cells[at] is none }
  } by {
    prove every at in 0..@zones.cells.size { @zones.cells[at] is none } by {
      is_clean_at(self, at % @zones.width, at / @zones.width)
    }
  }

  @zones.cells.count(zone => zone is not none)
}

pub spec fn ErrorMap.is_clean(self) -> Bool {
  every y in 0..@zones.height {
    every x in 0..@zones.width { @zones.at(x, y) is none }
  }
}

proof fn is_clean_at(errors: ErrorMap, x: Int, y: Int) {
  require errors.is_clean() and errors.zones.has(x, y)

  claim errors.zones.cells[y * errors.zones.width + x] is none
}

pub fn ErrorMap.count(self, zone: Zone) -> Int { @zones.cells.count(each => each == zone) }

// The largest difference among a zone's wrong cells, or none if it has none.
pub fn ErrorMap.worst(self, zone: Zone) -> F64? {
  var worst: F64? = none
  for at, difference in @differences.cells {
    if @zones.cells[at] == zone { worst = max(difference, worst else difference) }
  }

  worst
}

// Draws a line of text for each row, with a dot for a right cell and its zone's mark for a wrong
// one.
pub fn ErrorMap.picture(self) -> Text {
  var picture = ""
  for y in 0..@zones.height {
    if y > 0 { picture.push('\n') }
    for x in 0..@zones.width { picture.add(@zones.at(x, y)?.mark else ".") }
  }

  picture
}
