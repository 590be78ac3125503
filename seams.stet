// Compares a grid operation run whole with the same operation run in tiles. It measures the border
// that the tiles need, and says why they differ if they do.

pub module

import ./src/border
import ./src/cell
import ./src/error_map
import ./src/grid
import ./src/options
import ./src/problem
import ./src/survey
import ./src/tiler
import ./src/tiling

pub type Side = border.Side

pub trait Cell = cell.Cell
pub type Tolerance = cell.Tolerance
pub type Grid<T: Copy + Owned> = grid.Grid<T>
pub type Length = grid.Length
pub type Point = grid.Point
pub type Span = tiling.Span
pub type Tile = tiling.Tile
pub type Tiling = tiling.Tiling
pub type Border = border.Border
pub type Edge<T: Copy + Owned> = tiler.Edge<T>
pub type Tiler<T: Copy + Owned> = tiler.Tiler<T>
pub type Place = tiler.Place
pub type Problem = problem.Problem
pub type ErrorMap = error_map.ErrorMap
pub type Zone = error_map.Zone
pub type Options<T: Copy + Owned> = options.Options<T>
pub type Influence = survey.Influence
