// Rectangles of cells. x grows to the right and y grows downward, both from 0.

// A width or a height.
pub type Length = Size where it >= 1

pub data Point { x: Int, y: Int }

pub Point is Shown {
  fn text(self) -> Text { "({@x}, {@y})" }
}

// The cells are stored row by row.
pub type Grid<T: Copy + Owned> {
  pub readonly width: Length,
  pub readonly height: Length,
  pub readonly cells: List<T>,
} where cells.size == width * height

// Takes the cells row by row. Returns none unless they fill the rectangle, and there's at least
// one.
pub fn Grid.of_cells(width: Int, height: Int, take cells: List<T>) -> Grid<T>? {
  if width < 1 or height < 1 or width.checked_mul(height) != cells.size { return none }
  Grid { width, height, cells }
}

pub fn Grid.filled(width: Length, height: Length, value: T) -> Grid<T> {
  claim result.width == width and result.height == height

  Grid { width, height, cells: List.filled(width * height, value) }
}

// Calls cell(x, y) for each cell, row by row.
pub fn Grid.filled_by(width: Length, height: Length, cell: fn(Int, Int) -> T) -> Grid<T> {
  claim result.width == width and result.height == height

  var cells = List<T>()
  cells.reserve(width * height)
  for y in 0..height {
    for x in 0..width { cells.push(cell(x, y)) }
  }

  Grid { width, height, cells }
}

pub fn Grid.has(self, x: Int, y: Int) -> Bool { 0 <= x < @width and 0 <= y < @height }

pub fn Grid.at(self, x: Int, y: Int) -> T {
  require @has(x, y)

  @cells[y * @width + x]
}

// Returns none outside the grid.
pub fn Grid.get(self, x: Int, y: Int) -> T? {
  if @has(x, y) { @at(x, y) } else { none }
}

// Returns the cell at (x, y), or the closest one if that's outside the grid.
pub fn Grid.nearest(self, x: Int, y: Int) -> T {
  @at(x.clamp(0, @width - 1), y.clamp(0, @height - 1))
}

pub fn Grid.set(edit self, x: Int, y: Int, take value: T) {
  require @has(x, y)

  @cells[y * @width + x] = value
}

// Copies another grid into this one, with its first cell at (left, top).
pub fn Grid.paste(edit self, left: Size, top: Size, other: Grid<T>) {
  require left + other.width <= @width and top + other.height <= @height

  for y in 0..other.height {
    for x in 0..other.width { @set(left + x, top + y, other.at(x, y)) }
  }
}
