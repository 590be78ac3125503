# Notes

## Rules that must always hold
1. In every trial, each cell is in the interior of exactly one tile.
2. A border that's recommended or offered covers every influence that was seen from beyond a block,
   and has passed every tiling that was tried with that block, on every sample.
3. Such a border is whole blocks on each side, except that a right tiler is never recommended a side
   that's wider than its own.
4. An error at the grid's outer edge is never counted as an internal seam, nor the other way round.
   So unless the tiler wraps or influence does, a cell that's marked `E` is wrong with no seams too.
5. No cell that's off by more than the tolerance is reported as right, even if it's NaN.
6. A border is never recommended, or offered in a remedy, just because the samples were too small to
   show it failing. "Too small" means under the sizes that README.md gives, and 4b + 2k is only for
   axes that wrap.
7. The operation is never given a value that the user didn't supply, nor a piece that's narrower or
   shorter than the smallest tile.
8. The same call always gives the same report.
9. A tiler that meets the observed reach, and is right with its own border in everything that's
   tried, is approved unless the call is refused.
10. Every cut is between blocks. If the user's border is whole blocks, every piece that the operation
    is given starts at a multiple of the block, and is whole blocks across along each axis where its
    sample is.
11. Along each axis, some trial of each sample has its last cut as late as the block and the smallest
    tile allow.

## Other rules that a user would notice

### Samples and cells
- NaN matches NaN, and is infinitely far from any number. An array is as wrong as its worst item.
- A blank edge holds exactly one value, whatever the tolerance. NaN counts as one value.
- A made-up sample has about equal shares of the values, shuffled by the seed. Its first cell differs
  from that of the first sample of its size with a blank edge. Its last cell differs from its first,
  and from that sample's last if there's a third value. It has no say in the choice of values.
- If a tiny sample only shows an influence on one side, and no sample has errors without it, a large
  sample's need for that width on the opposite side vouches for it.

### Tilings
- Each sample is tried as one tile, in halves, in quarters with the origin at 0, 1 and 3, in random
  uneven tiles, and in strips one block thick each way, all counted in blocks. Quarters are at least
  the smallest tile. Any tile that's under it joins the next, and what's left over joins the last,
  unless it's large enough to be a tile itself. Repeats are dropped. If none of those has its last
  cut as late as is allowed, along either axis, one more has just that cut along both.
- Only a tiler or a remedy without corners is run with each block as a tile, in tiles that are as
  thin as the strips both ways. That run has no map, so a tiler can be missing corners though none of
  its trials has an error. If the narrowed border fails it, the user's own is tried, widened to the
  reach and to whole blocks, but none that's wider.
- A tiler without corners fills them with the interior's nearest cell. If both axes pad with a
  constant, the y axis's fills the corners.

### Reach
- Cells are disturbed with up to four far-apart values from the samples. The same is done on flat
  grids of those values, and what's seen there counts toward the reach.
- The block that holds the center is disturbed along its diagonal, which wraps around if the block
  isn't square. That and its corners are disturbed on the flat grids too.
- Along an axis that wraps, influence is measured the shorter way around, unless the reach that was
  seen on larger samples already takes it in the other way.

### Recommendations and remedies
- The recommended border is narrowed one side at a time, by whole blocks, and never below the reach.
- Nothing is recommended if only a border as wide as the samples passes.
- A tiler that mirrors needs a border on the side that it mirrors from. So `left: 2` is turned down
  for an operation that looks two to the left and mirrors, though it has no errors.
- Other edges are tried only on an axis that the tiler pads, or where influence wraps.
- If each axis that depends on position has a period, those are tried as the block, with the user's
  on any other axis. The user's edges and corners come first, and then those of the other remedies.
- The size of sample that a remedy takes goes by its own edges and block. One with another block is
  passed over if the samples can't test it or vouch for it, and the call isn't refused for that.
- If a remedy has another block, the report's reach, trials, maps and signs of position dependence
  go by the user's block, and the other signs go by the remedy.

### Signs and zones
- A border is said to split blocks only if it covers the reach and has errors, and some border is
  recommended.
- `untested_blocks` is given only if some sample can test the reported reach itself. It comes beside
  any other signs, and the errors aren't called unexplained.
- If no tiler passes, influence is said to wrap only if its way around is within half the widest
  border that can be tested. Any farther, and it's reported as global.
- Position dependence is reported only if nothing passes with the user's block. It's looked for by
  shifts of whole blocks, up to a quarter of the sample, and only as far as leaves a smallest tile.
  Periods are in cells.
- If no border passed with the user's block, zones go by the observed reach. On a side where
  influence is global, they use the user's border plus one. So a wrong cell in the outermost row
  counts as `elsewhere` if the operation looks at no neighbors.
