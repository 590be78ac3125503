// Reasons that nothing can be measured. A seam isn't one of them, since that's a result.
import ./border { Border }

pub type Problem =
  | no_samples
  | no_contrast
  // This sample is narrower or shorter than the smallest tile.
  | sample_under_smallest_tile(Size)
  // No sample can test the tiler's border, or the one that's needed. The largest can test this one.
  | samples_too_small(Border)
  // The samples that could test the border have under two places for a seam, along an axis where
  // the smallest tile is longer than the block.
  | too_few_cuts
  // This border passed, but the only samples that need it are too small to test it.
  | untested_border(Border)
  // Two runs on this sample, or on a flat grid of its size, gave different results. Made-up samples
  // are numbered after the user's.
  | not_repeatable(Size)
  | tiling_does_not_fit
  | tiling_splits_block
  | tile_too_small
  // The width and height of what the operation was given, and of what it returned.
  | size_changed((Int, Int), (Int, Int))

pub Problem is Shown {
  fn text(self) -> Text {
    match self {
      :no_samples => "there are no samples"
      :no_contrast =>
        "every cell of the samples is the same, so there's nothing to disturb them with"
      :sample_under_smallest_tile(sample) =>
        "sample {sample} is narrower or shorter than the tiler's smallest tile"
      :samples_too_small(limit) => {
        "the largest sample can only test a border up to {limit}; a border of b needs one 2b + 2 cells across"
          + ", or 2b + 2k with blocks of k, even if b is 0"
      }
      :too_few_cuts => {
        "the smallest tile leaves too few places to cut the samples; the one that tests a border needs two places for a seam"
          + " along each axis where the smallest tile is longer than the block"
      }
      :untested_border(border) => {
        "only samples that are too small to test it need a border of {border}; put their contents in larger ones"
      }
      :not_repeatable(sample) =>
        "the operation gave two results for the same input, at sample {sample}"
      :tiling_does_not_fit => "the tiles' widths and heights don't add up to the grid's"
      :tiling_splits_block => "the tiling cuts through one of the tiler's blocks"
      :tile_too_small =>
        "the tiling has a tile that's narrower or shorter than the tiler's smallest"
      :size_changed(given, returned) => {
        "the operation was given {given.0} x {given.1} cells and returned {returned.0} x {returned.1}"
      }
    }
  }
}
