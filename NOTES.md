# Notes

## Open questions about the spec
- **May an operation change the grid's size?** The spec compares results cell by cell, so no. One
  that does is refused. Its cells may change type.
- **Which count gets an error that's near both a seam and the outer edge?** Either could be the
  cause, so it goes in a count of its own, and in neither of theirs.
- **What's recommended if only a border as wide as the samples passes?** Nothing. Each tile would see
  the whole sample, so any operation would pass.

## Rules that must always hold
1. In every trial, each cell is in the interior of exactly one tile.
2. A recommended border is at least as wide as every influence that was observed.
3. A recommended border has passed every tiling that was tried, on every sample.
4. An error at the grid's outer edge is never counted as an internal seam, nor the other way round.
5. No cell that's off by more than the tolerance is reported as right, even if it's NaN.
6. A border is never recommended just because the samples were too small to show it failing.
