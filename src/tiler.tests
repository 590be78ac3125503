import ./tiling { tilings_to_try }

type Small = Int where 1 <= it <= 12
type Narrow = Int where 0 <= it <= 15

fn numbered(width: Length, height: Length) -> Grid<Int> {
  Grid.filled_by(width, height, (x, y) => 10 * y + x)
}

fn tile_at(x: Int, y: Int, width: Int, height: Int) -> Tile {
  Tile { columns: Span { start: x, end: x + width }, rows: Span { start: y, end: y + height } }
}

fn padded_row(size: Length, border: Size, edge: Edge<Int>) -> List<Int> {
  tiler = Tiler { border: Border { left: border, right: border }, x_edges: edge }
  cut_piece(numbered(size, 1), tile_at(0, 0, size, 1), tiler).0.cells
}

test "each kind of edge pads as its picture shows" {
  expect padded_row(4, 2, :clip) == [0, 1, 2, 3]
  expect padded_row(4, 2, :nearest) == [0, 0, 0, 1, 2, 3, 3, 3]
  expect padded_row(4, 2, :reflect) == [1, 0, 0, 1, 2, 3, 3, 2]
  expect padded_row(4, 2, :mirror) == [2, 1, 0, 1, 2, 3, 2, 1]
  expect padded_row(4, 2, :wrap) == [2, 3, 0, 1, 2, 3, 0, 1]
  expect padded_row(4, 2, :constant(9)) == [9, 9, 0, 1, 2, 3, 9, 9]
}

test "padding that's wider than the grid repeats" {
  expect padded_row(2, 4, :reflect) == [0, 1, 1, 0, 0, 1, 1, 0, 0, 1]
  expect padded_row(3, 4, :mirror) == [0, 1, 2, 1, 0, 1, 2, 1, 0, 1, 2]
  expect padded_row(2, 3, :wrap) == [1, 0, 1, 0, 1, 0, 1, 0]
  expect padded_row(1, 2, :mirror) == [0, 0, 0, 0, 0]
}

test "each side has its own width, and each axis its own edges" {
  tiler = Tiler<Int> { border: Border { left: 1, up: 2, down: 1 }, x_edges: :wrap }
  (piece, place) = cut_piece(numbered(4, 4), tile_at(0, 1, 2, 1), tiler)
  expect piece.cells == [3, 0, 1, 13, 10, 11, 23, 20, 21]
  expect place == Place { x: -1, y: 0, grid_width: 4, grid_height: 4 }
}

test "without corners, nothing comes from a diagonal neighbor" {
  tiler = Tiler<Int> { border: Border.all(1), borrows_corners: false }
  (piece, _) = cut_piece(numbered(4, 3), tile_at(1, 1, 2, 1), tiler)
  expect piece.cells == [11, 1, 2, 12, 10, 11, 12, 13, 11, 21, 22, 12]
}

test "if both axes pad with a constant, the y axis's fills the corners" {
  tiler = Tiler<Int> {
    border: Border { left: 1, up: 1 },
    x_edges: :constant(7),
    y_edges: :constant(8),
  }

  expect cut_piece(numbered(1, 1), tile_at(0, 0, 1, 1), tiler).0.cells == [8, 8, 7, 0]
}

test "each cell of the result comes from its own place" (
  width: Small,
  height: Small,
  sides: [Narrow; 4],
  x_edges: Edge<Int>,
  y_edges: Edge<Int>,
  borrows_corners: Bool,
) {
  grid = numbered(width, height)
  border = Border { left: sides[0], right: sides[1], up: sides[2], down: sides[3] }
  tiler = Tiler { border, x_edges, y_edges, borrows_corners }
  for tiling in tilings_to_try(width, height, 1, 0) {
    result = run_tiled(grid, tiling, tiler, (piece, place) => {
      Grid<(Int, Int, Int)>.filled_by(piece.width, piece.height, (x, y) => {
        (piece.at(x, y), place.x + x, place.y + y)
      })
    })

    expect result.cells
      == Grid<(Int, Int, Int)>.filled_by(width, height, (x, y) => (10 * y + x, x, y)).cells
  }
}

test "a tiling of another size is refused" {
  tiling = Tiling { widths: [2, 1], heights: [4] }
  expect run_tiled(
    numbered(4, 4),
    tiling,
    Tiler<Int> { border: Border {} },
    (piece, _) => piece,
  ) fails :tiling_does_not_fit
}

test "an operation that changes the size is refused" {
  expect run_whole(numbered(4, 3), (_, _) => numbered(3, 4)) fails :size_changed((4, 3), (3, 4))
}
