// Reasons that nothing can be measured. A seam isn't one of them, since that's a result.

pub type Problem =
  | tiling_does_not_fit
  // The width and height of what the operation was given, and of what it returned.
  | size_changed((Int, Int), (Int, Int))

pub Problem is Shown {
  fn text(self) -> Text {
    match self {
      :tiling_does_not_fit => "the tiles' widths and heights don't add up to the grid's"
      :size_changed(given, returned) => {
        "the operation was given {given.0} x {given.1} cells and returned {returned.0} x {returned.1}"
      }
    }
  }
}
