# Notes

## Rules that must always hold
1. In every trial, each cell is in the interior of exactly one tile.
2. A border that's recommended or offered covers every influence that was seen from beyond a block.
3. It has passed every tiling that was tried with that block, on every sample.
4. An error at the grid's outer edge is never counted as an internal seam, nor the other way round.
5. No cell that's off by more than the tolerance is reported as right, even if it's NaN.
6. A border is never recommended, or offered in a remedy, just because the samples were too small to
   show it failing. "Too small" means under the sizes that README.md gives, and 4b + 2k is only for
   axes that wrap.
7. The operation is never given a value that the user didn't supply.
8. The same call always gives the same report.
9. A tiler that meets the observed reach, and is right with its own border in everything that's
   tried, is approved unless the call is refused.
10. Every cut is between blocks. If the user's border is whole blocks, every piece that the operation
    is given starts at a multiple of the block, and is whole blocks across along each axis where its
    sample is.
11. A border that's recommended or offered is whole blocks on each side, except that a right tiler is
    never recommended a side that's wider than its own.
12. With a block of 1 x 1, blocks change no answer, unless a remedy with a block is found.
13. The operation is never given a piece that's narrower or shorter than the smallest tile.
14. A smallest tile of 1 x 1 changes no answer.
15. Along each axis, some trial of each sample has its last cut as late as the block and the smallest
    tile allow.
16. Unless the tiler wraps or influence does, a cell that's marked `E` is wrong with no seams too.

## Other rules that a user would notice
- An operation that changes the grid's size is refused. Its cells may change type.
- If the operation fails, the call ends, even on a piece that the user's own tiler would never cut.
  That can be a piece as thin as the smallest tile, one that's placed outside the grid, or one that's
  cut to try another block.
- An error that's near both a seam and the outer edge goes in a count of its own, and in neither of
  theirs.
- Nothing is recommended if only a border as wide as the samples passes.
- A wide sample and a tall one can't test a border together. Unless one sample is large enough on
  both axes, the call is refused, whether that border is the user's or the one that would be offered.
- If only a sample that's too small to test a border has any need of it, the call is refused with
  `untested_border`, even if a larger sample passes too. That also turns away a rare feature that's
  supplied only in a tiny sample.
- A large sample's need on one side doesn't vouch for the opposite side. But if a tiny sample only
  shows an influence there, and no sample has errors without it, the opposite side's width will do.
- Along an axis that wraps, the sample of 4b + 2k is asked for each side of the narrowed border, with
  b as that side's width. So a user's border that's wider than it needs to be isn't refused for that.
  A remedy goes by its own edges and block, and one with another block is passed over, not refused.
- A tiler that mirrors needs a border on the side that it mirrors from. So `left: 2` is turned down
  for an operation that looks two to the left and mirrors, though it has no errors.
- Each sample is tried as one tile, in halves, in quarters with the origin at 0, 1 and 3, in random
  uneven tiles, and in strips one block thick each way, all counted in blocks. Quarters are at least
  the smallest tile. Any tile that's under it joins the next, and what's left over joins the last,
  unless it's large enough to be a tile itself. Repeats are dropped. If none of those has its last
  cut as late as is allowed, along either axis, one more has just that cut along both.
- A blank edge holds exactly one value, whatever the tolerance. NaN counts as one value.
- A made-up sample has about equal shares of the values, shuffled. Its first cell differs from that
  of the first sample of its size with a blank edge. Its last cell differs from its first, and from
  that sample's last if there's a third value. It's disturbed like any sample, but has no say in the
  choice of values.
- A border without corners is recommended only if it also passes block by block, in tiles that are as
  thin as the strips both ways. That run has no map, so a tiler can be missing corners though none of
  its trials has an error. Only if the narrowed border fails it is the user's own tried, widened to
  the reach and to whole blocks, but none that's wider.
- A tiler with corners is never run block by block, nor is a remedy with corners.
- Cells are disturbed with up to four far-apart values from the samples, so the operation sees no
  value that the user didn't supply. The same is done on flat grids of those values, and what's seen
  there counts toward the reach.
- The block that holds the center is disturbed at its four corners and along its diagonal, which
  wraps around if the block isn't square. That's done on the flat grids too.
- Along an axis that wraps, influence is measured the shorter way around, unless the reach that was
  seen on larger samples already takes it in the other way.
- NaN matches NaN, and is infinitely far from any number. An array is as wrong as its worst item.
- The recommended border is narrowed one side at a time, by whole blocks, and never below the reach.
  It can be narrower than the user's.
- Influence is hidden only if the recommended border is wider than the reach rounded up to whole
  blocks.
- A border is said to split blocks if it isn't whole blocks, covers the reach and has errors, and some
  border is recommended.
- If nothing is recommended or offered, and some sample can test the reported reach but none can test
  the whole blocks that cover it, the sign `untested_blocks` gives that border. It comes beside any
  other signs, and the errors aren't called unexplained.
- Zones use the border that passed with the user's block as their reach, or else the observed one. On
  a side where influence is global, they use the user's border plus one. So a wrong cell in the
  outermost row counts as `elsewhere` if the operation looks at no neighbors.
- For marks, influence wraps just when the report has the sign `wraps_around`, even if it took a remedy
  with another block to show that. Wrapping on one axis keeps `E` on the other's edges too.
- Other edges are tried only on an axis that the tiler pads, or where influence wraps. That's the
  only time an operation is given a place outside the grid by a tiler that clips.
- If no tiler passes, influence is said to wrap only if its way around is within half the widest
  border that can be tested. Any farther, and it's reported as global.
- A tiler without corners fills them with the interior's nearest cell. If both axes pad with a
  constant, the y axis's fills the corners.
- Position dependence is reported only if no border or remedy passes. It's looked for by shifts of
  whole blocks, up to 16 blocks or a quarter of the sample, and only as far as leaves a smallest tile.
  Periods are in cells.
- If each axis that depends on position has a period, those are tried as the block, with the user's
  on any other axis. The user's edges and corners come first, and then those of the other remedies.
  One that the samples can't test is passed over, and the call isn't refused for that.
- A remedy's block has its own reach, from the same disturbances and those of its own middle block.
  The report's reach, trials, maps and signs of position dependence go by the user's block, and the
  other signs go by the remedy.

### Room for seams
- Along an axis where the smallest tile is longer than the block, the sample that tests a border has
  to have two places for a seam, even if the border is 0. Otherwise the call is refused with
  `too_few_cuts`. A remedy with another block goes by that block, and is passed over instead.
- A border that's wider than the influence that was seen, in whole blocks, has to be needed by a
  sample whose first and last strips, with that border, have no cell in common. Otherwise the call is
  refused with `untested_border`.
