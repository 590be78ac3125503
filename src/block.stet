// The grid of blocks that tiles are cut on.
import ./grid { Length }

// Blocks count from the grid's first cell, and the last ones may be cut short.
pub data Block { width: Length = 1, height: Length = 1 }

pub Block is Shown {
  fn text(self) -> Text { "{@width} x {@height}" }
}
