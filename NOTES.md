# Notes

## Open questions about the spec
- **May an operation change the grid's size?** The spec compares results cell by cell, so no. One
  that does is refused. Its cells may change type.
- **Which count gets an error that's near both a seam and the outer edge?** Either could be the
  cause, so it goes in a count of its own, and in neither of theirs.
- **What's recommended if only a border as wide as the samples passes?** Nothing. Each tile would see
  the whole sample, so any operation would pass.
- **Can a wide sample and a tall one test a border together?** No, since neither could show what's
  needed from beyond its corners. One sample has to be large enough on both axes. Otherwise the call
  is refused, whether that border is the user's or the one that would have been offered.
- **What if only a sample that's too small to test a border has any need of it?** The call is
  refused with `untested_border`, even if a larger sample passes too, since that one may be blank.
  This also turns away a rare feature that's supplied only in a tiny sample. The alternative is to
  recommend the border with a warning.
- **Does a tiler that mirrors need a border on the side that it mirrors from?** Yes, since a
  recommendation has to cover every observed influence. So `left: 2` is turned down for an operation
  that looks two to the left and mirrors, though it has no errors. The alternative is to leave out
  influence that the padding supplies.
- **Should a failure of the operation end the call, if it's on a piece that the user's own tiler
  would never cut?** It does. That can be a thinner piece, or one that's placed outside the grid. The
  alternative is to count that border or edge as failing, and go on.

## Rules that must always hold
1. In every trial, each cell is in the interior of exactly one tile.
2. A recommended border is at least as wide as every influence that was observed.
3. A recommended border has passed every tiling that was tried, on every sample.
4. An error at the grid's outer edge is never counted as an internal seam, nor the other way round.
5. No cell that's off by more than the tolerance is reported as right, even if it's NaN.
6. A border is never recommended just because the samples were too small to show it failing.
7. The operation is never given a value that the user didn't supply.
8. The same call always gives the same report.
9. A tiler that meets the observed reach, and is right with its own border in everything that's
   tried, is approved unless the call is refused.

## Other rules that a user would notice
- Each sample is tried as one tile, in halves, in quarters with the origin at 0, 1 and 3, in random
  uneven tiles, and in strips one cell thick each way. Repeats are dropped.
- A blank edge holds exactly one value, whatever the tolerance. NaN counts as one value.
- A made-up sample has about equal shares of the values, shuffled. Its first cell differs from that
  of the first sample of its size with a blank edge. Its last cell differs from its first, and from
  that sample's last if there's a third value. It's disturbed like any sample, but has no say in the
  choice of values.
- A large sample's need on one side doesn't vouch for the opposite side. But if a tiny sample only
  shows an influence there, and no sample has errors without it, the opposite side's width will do.
- A border without corners is recommended only if it also passes with each cell as a tile by itself.
  That run has no map, so a tiler can be missing corners though none of its trials has an error. If
  the narrowed border fails it, the user's own is tried, widened to the reach, but none that's wider.
- Cells are disturbed with up to four far-apart values from the samples, so the operation sees no
  value that the user didn't supply. The same is done on flat grids of those values, and what's seen
  there counts toward the reach.
- Along an axis that wraps, influence is measured the shorter way around, unless the reach that was
  seen on larger samples already takes it in the other way.
- NaN matches NaN, and is infinitely far from any number. An array is as wrong as its worst item.
- The recommended border is narrowed one side at a time, never below the reach. It can be narrower
  than the user's.
- Zones use the border that passed as their reach, or else the observed one. On a side where
  influence is global, they use the user's border plus one. So a wrong cell in the outermost row
  counts as `elsewhere` if the operation looks at no neighbors.
- Other edges are tried only on an axis that the tiler pads, or where influence wraps. That's the
  only time an operation is given a place outside the grid by a tiler that clips.
- If no tiler passes, influence is said to wrap only if its way around is within half the widest
  border that can be tested. Any farther, and it's reported as global.
- A tiler without corners fills them with the interior's nearest cell. If both axes pad with a
  constant, the y axis's fills the corners.
- Position dependence is looked for only if no border or remedy passes, by shifts of up to 16 cells
  or a quarter of the sample.
- Tile origins aren't aligned to any block size, so an operation that needs them to be is reported
  as depending on position, with its period.
