// The grid of blocks that tiles are cut on.
import ./border { Axis, Border, Side }
import ./grid { Length }
import ./tiling { Span }

// Blocks count from the grid's first cell, and the last ones may be cut short.
pub data Block { width: Length = 1, height: Length = 1 }

pub Block is Shown {
  fn text(self) -> Text { "{@width} x {@height}" }
}

pub fn Block.length(self, axis: Axis) -> Length {
  if axis is :x { @width } else { @height }
}

pub fn Block.length_toward(self, side: Side) -> Length {
  if side is :left | :right { @width } else { @height }
}

// Whether the border is whole blocks on each side.
pub fn Block.divides(self, border: Border) -> Bool {
  border.left % @width == 0
    and border.right % @width == 0
    and border.up % @height == 0
    and border.down % @height == 0
}

// The narrowest border of whole blocks that covers this one.
pub fn Block.round_up(self, border: Border) -> Border {
  claim @divides(result) and result.covers(border)
  claim every other: Border {
    if @divides(other) and other.covers(border) { other.covers(result) }
  }

  Border.by_side(side => border.width(side).round_up(@length_toward(side)))
}

// The widest border of whole blocks that this one covers.
pub fn Block.round_down(self, border: Border) -> Border {
  claim @divides(result) and border.covers(result)
  claim every other: Border {
    if @divides(other) and border.covers(other) { result.covers(other) }
  }

  Border.by_side(side => border.width(side) - border.width(side) % @length_toward(side))
}

// The widest whole number of blocks that's narrower than this width.
pub fn one_block_less(width: Length, block: Length) -> Size {
  claim result % block == 0 and width - block <= result < width

  (width - 1) / block * block
}

// The block that holds a position, along an axis of this size whose blocks have this length.
pub fn block_around(at: Int, length: Length, size: Length) -> Span {
  require 0 <= at < size

  claim result.has(at) and 0 <= result.start and result.start % length == 0
  claim result.end == min(result.start + length, size)

  start = at - at % length
  Span { start, end: min(start + length, size) }
}
