// Widths on the four sides of a tile or a cell.

pub type Side = left | right | up | down

pub data Border { left: Size = 0, right: Size = 0, up: Size = 0, down: Size = 0 }

pub Border is Shown {
  fn text(self) -> Text { "left {@left}, right {@right}, up {@up}, down {@down}" }
}

pub fn Border.all(width: Size) -> Border {
  Border { left: width, right: width, up: width, down: width }
}

// Whether it's at least as wide as the other on every side.
pub fn Border.covers(self, other: Border) -> Bool {
  claim every dx: Int {
    every dy: Int {
      if result and other.reaches(dx, dy) { @reaches(dx, dy) }
    }
  }

  claim result or not (@reaches(-other.left, -other.up) and @reaches(other.right, other.down))

  @left >= other.left and @right >= other.right and @up >= other.up and @down >= other.down
}

// Whether a cell with this border around it can see the one that's dx to its right and dy below it.
pub spec fn Border.reaches(self, dx: Int, dy: Int) -> Bool {
  -@left <= dx <= @right and -@up <= dy <= @down
}

pub fn Border.widen_to_reach(edit self, dx: Int, dy: Int) {
  @left = max(@left, -dx)
  @right = max(@right, dx)
  @up = max(@up, -dy)
  @down = max(@down, dy)
}

pub fn Border.width(self, side: Side) -> Size {
  match side {
    :left => @left
    :right => @right
    :up => @up
    :down => @down
  }
}

pub fn Border.with_width(self, side: Side, width: Size) -> Border {
  match side {
    :left => Border { ..self, left: width }
    :right => Border { ..self, right: width }
    :up => Border { ..self, up: width }
    :down => Border { ..self, down: width }
  }
}

pub fn Border.by_side(width: fn(Side) -> Size) -> Border {
  Border { left: width(:left), right: width(:right), up: width(:up), down: width(:down) }
}

pub table Axis | before: Side | after: Side {
  x            | :left        | :right
  y            | :up          | :down
}

pub fn Border.covers_along(self, axis: Axis, other: Border) -> Bool {
  @width(axis.before) >= other.width(axis.before) and @width(axis.after) >= other.width(axis.after)
}

// The same border, cut down to this width on both sides along the axis.
pub fn Border.capped_along(self, axis: Axis, width: Size) -> Border {
  match axis {
    :x => Border { ..self, left: min(@left, width), right: min(@right, width) }
    :y => Border { ..self, up: min(@up, width), down: min(@down, width) }
  }
}

// The wider of its two sides along the axis.
pub fn Border.widest_along(self, axis: Axis) -> Size {
  max(@width(axis.before), @width(axis.after))
}
