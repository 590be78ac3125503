// Widths on the four sides of a tile or a cell.

pub type Side = left | right | up | down

pub data Border { left: Size = 0, right: Size = 0, up: Size = 0, down: Size = 0 }

pub Border is Shown {
  fn text(self) -> Text { "left {@left}, right {@right}, up {@up}, down {@down}" }
}

pub fn Border.all(width: Size) -> Border {
  Border { left: width, right: width, up: width, down: width }
}

// Whether it's at least as wide as the other on every side.
pub fn Border.covers(self, other: Border) -> Bool {
  @left >= other.left and @right >= other.right and @up >= other.up and @down >= other.down
}
