// Rectangles of cells. x grows to the right and y grows downward, both from 0.

// A width or a height.
pub type Length = Size where it >= 1

pub data Point { x: Int, y: Int }

pub Point is Shown {
  fn text(self) -> Text { "({@x}, {@y})" }
}

// The cells are stored row by row.
pub type Grid<T: Copy + Owned> {
  pub readonly width: Length,
  pub readonly height: Length,
  pub readonly cells: List<T>,
} where cells.size == width * height

// Takes the cells row by row. Returns none unless they fill the rectangle, and there's at least
// one.
pub fn Grid.of_cells(width: Int, height: Int, take cells: List<T>) -> Grid<T>? {
  if width < 1 or height < 1 or width.checked_mul(height) != cells.size { return none }
  Grid { width, height, cells }
}

pub fn Grid.filled(width: Length, height: Length, value: T) -> Grid<T> {
  claim result.width == width and result.height == height
  claim every y in 0..height {
    every x in 0..width { identical(result.at(x, y), value) }
  }

  Grid { width, height, cells: List.filled(width * height, value) }
}

// Calls cell(x, y) for each cell, row by row.
pub fn Grid.filled_by(width: Length, height: Length, cell: fn(Int, Int) -> T) -> Grid<T> {
  claim result.width == width and result.height == height
  claim every y in 0..height {
    every x in 0..width { identical(result.at(x, y), cell(x, y)) }
  }

  var cells = List<T>()
  cells.reserve(width * height)
  for y in 0..height {
    invariant cells.size == y * width
    invariant every row in 0..y {
      every column in 0..width { identical(cells[row * width + column], cell(column, row)) }
    }

    for x in 0..width {
      invariant cells.size == y * width + x
      invariant every row in 0..y {
        every column in 0..width { identical(cells[row * width + column], cell(column, row)) }
      }

      invariant every column in 0..x { identical(cells[y * width + column], cell(column, y)) }

      cells.push(cell(x, y))
    }
  }

  Grid { width, height, cells }
}

pub fn Grid.has(self, x: Int, y: Int) -> Bool { 0 <= x < @width and 0 <= y < @height }

pub spec fn Grid.has_size(self, width: Int, height: Int) -> Bool {
  @width == width and @height == height
}

pub fn Grid.at(self, x: Int, y: Int) -> T {
  require @has(x, y)

  @cells[y * @width + x]
}

// Returns none outside the grid.
pub fn Grid.get(self, x: Int, y: Int) -> T? {
  if @has(x, y) { @at(x, y) } else { none }
}

// Returns the cell at (x, y), or the closest one if that's outside the grid.
pub fn Grid.nearest(self, x: Int, y: Int) -> T {
  @at(x.clamp(0, @width - 1), y.clamp(0, @height - 1))
}

pub spec fn Grid.with_cell(self, x: Int, y: Int, value: T) -> Grid<T> {
  if @has(x, y) {
    Grid { ..self, cells: @cells.with_item_at(y * @width + x, value) }
  } else {
    self
  }
}

pub fn Grid.set(edit self, x: Int, y: Int, take value: T) {
  require @has(x, y)

  claim identical(self, (old self).with_cell(x, y, value))
  claim @width == old @width and @height == old @height
  claim every row in 0..@height {
    every column in 0..@width {
      identical(
        @at(column, row),
        if column == x and row == y { value } else { (old self).at(column, row) },
      )
    }
  }

  @cells[y * @width + x] = value
}

// Copies another grid into this one, with its first cell at (left, top).
pub fn Grid.paste(edit self, left: Size, top: Size, other: Grid<T>) {
  require left + other.width <= @width and top + other.height <= @height

  claim @width == old @width and @height == old @height
  claim every y in 0..@height {
    every x in 0..@width {
      identical(
        @at(x, y),
        if other.has(x - left, y - top) {
          other.at(x - left, y - top)
        } else {
          (old self).at(x, y)
        },
      )
    }
  }

  for y in 0..other.height {
    for x in 0..other.width {
      invariant every row in 0..@height {
        every column in 0..@width {
          identical(
            @at(column, row),
            if other.has(column - left, row - top)
                and (row < top + y or (row == top + y and column < left + x)) {
              other.at(column - left, row - top)
            } else {
              (old self).at(column, row)
            },
          )
        }
      }

      @set(left + x, top + y, other.at(x, y))
    }
  }
}
