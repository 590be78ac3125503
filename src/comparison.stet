// Compares one tiling of one sample with the whole result. There's a quick way that only says yes
// or no, and a full one that maps the errors. Both are proved to decide `tiling_passes`.
import ./cell { Cell, Tolerance, differs }
import ./error_map { ErrorMap, is_map_of, is_zoned, map_errors }
import ./grid { Grid }
import ./problem { Problem }
import ./tiler { Place, Tiler, holds, run_tile, run_tiled }
import ./tiling { Tile, Tiling }
import ./zoning { Zoning }

// Whether every cell of every tile matches the whole result.
pub spec fn tiling_passes<T: Cell, U: Cell, E>(
  input: Grid<T>,
  whole: Grid<U>,
  tiling: Tiling,
  tiler: Tiler<T>,
  tolerance: Tolerance,
  operation: fn(Grid<T>, Place) -> Grid<U> fails E,
) -> Bool {
  every tile in tiling.tiles() { tile_passes(input, whole, tile, tiler, tolerance, operation) }
}

spec fn tile_passes<T: Cell, U: Cell, E>(
  input: Grid<T>,
  whole: Grid<U>,
  tile: Tile,
  tiler: Tiler<T>,
  tolerance: Tolerance,
  operation: fn(Grid<T>, Place) -> Grid<U> fails E,
) -> Bool {
  run_tile(input, tile, tiler, operation) returns interior
    and is_match(whole, tile, interior, tolerance)
}

spec fn is_match<U: Cell>(
  whole: Grid<U>,
  tile: Tile,
  interior: Grid<U>,
  tolerance: Tolerance,
) -> Bool {
  every y in tile.rows.start..tile.rows.end {
    every x in tile.columns.start..tile.columns.end {
      (column, row) = (x - tile.columns.start, y - tile.rows.start)
      whole.has(x, y)
        and interior.has(column, row)
        and not differs(whole.at(x, y), interior.at(column, row), tolerance)
    }
  }
}

// Stops at the first wrong tile.
pub fn try_tiling<T: Cell, U: Cell, E>(
  input: Grid<T>,
  whole: Grid<U>,
  tiling: Tiling,
  tiler: Tiler<T>,
  tolerance: Tolerance,
  operation: fn(Grid<T>, Place) -> Grid<U> fails E,
) -> Bool fails Problem | E {
  claim if succeeds {
    result == tiling_passes(input, whole, tiling, tiler, tolerance, operation)
  }

  tiles = tiling.tiles()
  for done, tile in tiles {
    invariant every i in 0..done {
      tile_passes(input, whole, tiles[i], tiler, tolerance, operation)
    }

    interior = run_tile(input, tile, tiler, operation)
    if not matches(whole, tile, interior, tolerance) { return false }
  }

  true
}

fn matches<U: Cell>(whole: Grid<U>, tile: Tile, interior: Grid<U>, tolerance: Tolerance) -> Bool {
  claim result == is_match(whole, tile, interior, tolerance)

  for y in tile.rows.start..tile.rows.end {
    for x in tile.columns.start..tile.columns.end {
      cell = interior.at(x - tile.columns.start, y - tile.rows.start)
      if differs(whole.at(x, y), cell, tolerance) { return false }
    }
  }

  true
}

// Which cells match the whole result when the sample is run as one tile.
pub fn find_right_uncut<T: Cell, U: Cell, E>(
  input: Grid<T>,
  whole: Grid<U>,
  tiler: Tiler<T>,
  tolerance: Tolerance,
  operation: fn(Grid<T>, Place) -> Grid<U> fails E,
) -> Grid<Bool> fails Problem | E {
  require whole.width == input.width and whole.height == input.height

  claim if succeeds {
    run_tiled(input, Tiling.uncut(input.width, input.height), tiler, operation) returns uncut
      and result.has_size(input.width, input.height)
      and every y in 0..input.height {
        every x in 0..input.width {
          result.at(x, y) == not differs(whole.at(x, y), uncut.at(x, y), tolerance)
        }
      }
  }

  one_tile = Tiling.uncut(input.width, input.height)
  joined = run_tiled(input, one_tile, tiler, operation)
  Grid.filled_by(input.width, input.height, (x, y) => {
    not differs(whole.at(x, y), joined.at(x, y), tolerance)
  })
}

pub fn map_tiling<T: Cell, U: Cell, E>(
  input: Grid<T>,
  whole: Grid<U>,
  tiling: Tiling,
  tiler: Tiler<T>,
  zoning: Zoning,
  tolerance: Tolerance,
  operation: fn(Grid<T>, Place) -> Grid<U> fails E,
) -> ErrorMap fails Problem | E {
  claim if succeeds {
    run_tiled(input, tiling, tiler, operation) returns tiled
      and is_map_of(result, whole, tiled, tolerance)
  }

  claim if succeeds {
    every tile in tiling.tiles() { is_zoned(result, tile, zoning) }
  }

  // It agrees with `try_tiling`, which never joins the tiles.
  claim if succeeds {
    result.is_clean() == tiling_passes(input, whole, tiling, tiler, tolerance, operation)
  }

  joined = run_tiled(input, tiling, tiler, operation)
  errors = map_errors(whole, joined, tiling, zoning, tolerance)
  spec tiles = tiling.tiles()
  prove if errors.is_clean() {
    tiling_passes(input, whole, tiling, tiler, tolerance, operation)
  } by {
    prove every tile in tiles { tile_passes(input, whole, tile, tiler, tolerance, operation) } by {
      clean_map_matches(
        errors,
        whole,
        joined,
        tile,
        run_tile(input, tile, tiler, operation),
        tolerance,
      )
    }
  }

  prove if tiling_passes(input, whole, tiling, tiler, tolerance, operation) {
    errors.is_clean()
  } by {
    prove every y in 0..whole.height {
      every x in 0..whole.width { errors.zones.at(x, y) is none }
    } by {
      prove tiles.count(tile => tile.has(x, y)) == 1
      if tiles.first_where(tile => tile.has(x, y)) is some(tile) {
        match_is_unmarked(
          errors,
          whole,
          joined,
          tile,
          run_tile(input, tile, tiler, operation),
          tolerance,
          x,
          y,
        )
      }
    }
  }

  errors
}

proof fn clean_map_matches<U: Cell>(
  errors: ErrorMap,
  whole: Grid<U>,
  tiled: Grid<U>,
  tile: Tile,
  interior: Grid<U>,
  tolerance: Tolerance,
) {
  require is_map_of(errors, whole, tiled, tolerance) and holds(tiled, tile, interior)

  claim if errors.is_clean() { is_match(whole, tile, interior, tolerance) }
}

proof fn match_is_unmarked<U: Cell>(
  errors: ErrorMap,
  whole: Grid<U>,
  tiled: Grid<U>,
  tile: Tile,
  interior: Grid<U>,
  tolerance: Tolerance,
  x: Int,
  y: Int,
) {
  require is_map_of(errors, whole, tiled, tolerance) and holds(tiled, tile, interior)
  require tile.has(x, y) and is_match(whole, tile, interior, tolerance)

  claim errors.zones.at(x, y) is none

  cell = interior.at(x - tile.columns.start, y - tile.rows.start)
  prove identical(tiled.at(x, y), cell)
  prove not differs(whole.at(x, y), cell, tolerance)
  prove not differs(whole.at(x, y), tiled.at(x, y), tolerance)
}
