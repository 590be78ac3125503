# Notes

## Open questions about the spec
- **Should a tiler with corners be run cell by cell too?** It isn't, since a border of b would cost
  (2b + 1)² more runs. So if a rare feature needs either the cell on its left or the one above it,
  and no tiling cuts both, a border of 0 with corners passes, though it gets that cell wrong. It's
  also the remedy for a tiler without corners whose own border is too narrow for such a feature,
  which is said to be missing corners.
- **Should a tiler without corners always be run cell by cell with its own border?** It's only run
  so if the narrowed border fails, since a generous border would cost far more. So it can be approved
  though what fills its own, wider corners would mislead the operation at a rare feature.

## Rules that must always hold
1. In every trial, each cell is in the interior of exactly one tile.
2. A recommended border is at least as wide as every influence that was observed.
3. A recommended border has passed every tiling that was tried, on every sample.
4. An error at the grid's outer edge is never counted as an internal seam, nor the other way round.
5. No cell that's off by more than the tolerance is reported as right, even if it's NaN.
6. A border is never recommended, or offered in a remedy, just because the samples were too small to
   show it failing.
7. The operation is never given a value that the user didn't supply.
8. The same call always gives the same report.
9. A tiler that meets the observed reach, and is right with its own border in everything that's
   tried, is approved unless the call is refused.

## Other rules that a user would notice
- An operation that changes the grid's size is refused. Its cells may change type.
- If the operation fails, the call ends, even on a piece that the user's own tiler would never cut.
  That can be a thinner piece, or one that's placed outside the grid.
- An error that's near both a seam and the outer edge goes in a count of its own, and in neither of
  theirs.
- Nothing is recommended if only a border as wide as the samples passes.
- A wide sample and a tall one can't test a border together. Unless one sample is large enough on
  both axes, the call is refused, whether that border is the user's or the one that would be offered.
- If only a sample that's too small to test a border has any need of it, the call is refused with
  `untested_border`, even if a larger sample passes too. That also turns away a rare feature that's
  supplied only in a tiny sample.
- A large sample's need on one side doesn't vouch for the opposite side. But if a tiny sample only
  shows an influence there, and no sample has errors without it, the opposite side's width will do.
- A tiler that mirrors needs a border on the side that it mirrors from. So `left: 2` is turned down
  for an operation that looks two to the left and mirrors, though it has no errors.
- Each sample is tried as one tile, in halves, in quarters with the origin at 0, 1 and 3, in random
  uneven tiles, and in strips one cell thick each way. Repeats are dropped.
- A blank edge holds exactly one value, whatever the tolerance. NaN counts as one value.
- A made-up sample has about equal shares of the values, shuffled. Its first cell differs from that
  of the first sample of its size with a blank edge. Its last cell differs from its first, and from
  that sample's last if there's a third value. It's disturbed like any sample, but has no say in the
  choice of values.
- A border without corners is recommended only if it also passes with each cell as a tile by itself.
  That run has no map, so a tiler can be missing corners though none of its trials has an error. If
  the narrowed border fails it, the user's own is tried, widened to the reach, but none that's wider.
- Cells are disturbed with up to four far-apart values from the samples, so the operation sees no
  value that the user didn't supply. The same is done on flat grids of those values, and what's seen
  there counts toward the reach.
- Along an axis that wraps, influence is measured the shorter way around, unless the reach that was
  seen on larger samples already takes it in the other way.
- NaN matches NaN, and is infinitely far from any number. An array is as wrong as its worst item.
- The recommended border is narrowed one side at a time, never below the reach. It can be narrower
  than the user's.
- Zones use the border that passed as their reach, or else the observed one. On a side where
  influence is global, they use the user's border plus one. So a wrong cell in the outermost row
  counts as `elsewhere` if the operation looks at no neighbors.
- Other edges are tried only on an axis that the tiler pads, or where influence wraps. That's the
  only time an operation is given a place outside the grid by a tiler that clips.
- If no tiler passes, influence is said to wrap only if its way around is within half the widest
  border that can be tested. Any farther, and it's reported as global.
- A tiler without corners fills them with the interior's nearest cell. If both axes pad with a
  constant, the y axis's fills the corners.
- Position dependence is looked for only if no border or remedy passes, by shifts of up to 16 cells
  or a quarter of the sample.
- Tile origins aren't aligned to any block size, so an operation that needs them to be is reported
  as depending on position, with its period.
