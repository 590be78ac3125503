# seams
Tests whether a grid operation gives the same result in tiles as it does whole. You supply the operation, sample grids and the border that you believe is enough. The package tries uneven tilings, shifted origins and single-cell disturbances, and returns error maps, the reach on each side, a recommended border and signs of what's wrong.

Add it to a Stet project with `stet add PATH/TO/THIS/FOLDER tiles/seams`.

```stet
import tiles/seams { Border, Grid, Tiler }

// Each cell becomes the mean of itself and the two on its left.
fn smear(grid: Grid<F64>) -> Grid<F64> {
  Grid.filled_by(grid.width, grid.height, (x, y) => {
    (grid.at(x, y) + grid.nearest(x - 1, y) + grid.nearest(x - 2, y)) / 3.0
  })
}

fn main() -> u8 {
  sample = Grid<F64>.filled_by(16, 4, (x, y) => F64(3 * ((x * x + y) % 7)))
  tiler = Tiler<F64> { border: Border.all(1) }
  report = seams.examine([sample], tiler, (piece, _) => smear(piece))

  Console.print(report.summary())
  if report.worst_trial() is some(trial) { Console.print(trial.errors.picture()) }
  if report.is_enough() { 0 } else { 1 }
}
```
```text
FAILED with border left 1, right 1, up 1, down 1; x edges clip, y edges clip
Observed reach: left 2, right 0, up 0, down 0, without corners
Recommended border: left 2, right 0, up 0, down 0
Trials with errors: 9 of 11
  132 wrong cells at seams (#), off by up to 5
Narrow border: it needs left 2, right 0, up 0, down 0.
..###.######.###
..###.######.###
..###.######.###
..###.######.###
```
demo/main.stet shows five common mistakes, and the map that each one leaves.

## What you supply
`examine(samples, tiler, operation, options)`

**Samples** are made by `Grid.filled_by` or `Grid.of_cells`. A cell can be a number, a Bool, an array such as `[u8; 3]`, or your own type with a line for `Cell` that gives its `difference`. To test a border of b, some sample has to be at least 2b + 2 cells across on that axis, and the same sample has to be large enough for the other axis too. Along an axis whose block is k > 1, it takes 2b + 2k, even if b is 0. Samples needn't be whole blocks. Smaller samples are welcome, down to the smallest tile, but a border that only they need is refused. A signal is a grid of height 1, with no border up or down.

An edge is blank if its outermost row or column holds one value throughout, even if that's a single cell, as a signal's ends are. Blank edges can hide wrong padding and patterns that are tied to the piece. So for each size of sample that has one, a sample of that size is made up: a mix, by the seed, of the values that cells are disturbed with. Made-up samples are numbered after yours, and count as yours do. If your operation can't take such a grid, set the option `makes_up_samples` to false.

**The operation** takes a piece and its `Place` in the whole grid, and returns a grid of the piece's size, whose cells may have another type. It has to give the same result each time. Pieces can be as thin as your smallest tile, since borders narrower than yours are tried too. If influence seems to wrap, a piece's place can be outside the grid, even if your tiler clips.

**The tiler** says how your own program borrows.

| Field | Meaning |
|-|-|
| `border` | `Border.all(2)`, or `Border { left: 2, up: 1 }` |
| `x_edges`, `y_edges` | What lies past the outer edge: `:clip` (the default, no padding), `:nearest` (aa\|abcd), `:reflect` (ba\|abcd), `:mirror` (cb\|abcd), `:wrap` or `:constant(value)` |
| `borrows_corners` | Set it to false if nothing comes from diagonal neighbors |
| `block` | `Block { width: 8, height: 8 }` if tiles are only cut at multiples of that. The default is 1 x 1 |
| `smallest_tile` | `TileSize { width: 7, height: 7 }` if no tile is narrower or shorter than that, not counting its border. The default is 1 x 1 |

**Blocks** are for pooling networks and block codecs. They count from the grid's first cell, and the last may be cut short. Every tiling is cut between blocks, and the reach and the zones count from the edges of a cell's block, in cells. If your border is whole blocks, every piece starts at a multiple of the block, and is whole blocks across along each axis where its sample is. Your border needn't be whole blocks, and is examined as it stands. One that's recommended or offered is, except that if your tiler is right, no side is recommended wider than yours.

If an operation depends on position with a period, that period is tried as the block, and offered as the remedy if it works and the samples can test it. The reach, the trials and the signs of position dependence still go by your own block. The other signs go by the remedy.

**A smallest tile** is for an operation that can't take a thin piece. It's never given one that's narrower or shorter, and a remedy keeps your smallest tile. The same kinds of tiling are tried, with strips as thin as is allowed, and what's left over joins the last one. The same goes for the run block by block. Thicker strips can miss a rare feature, since they no longer put a seam beside every block.

A sample that's under the smallest tile is refused with `sample_under_smallest_tile`, before the operation is called. The sample that tests a border also needs room for a seam, along each axis where the smallest tile is more than 1, or the call is refused with `too_few_cuts`. So it is if there's only one place for a seam, and that's found to hide position dependence. A border that's wider than the observed reach, in whole blocks, is refused with `untested_border`, unless a sample that needs it keeps its first and last strips apart with that border. A sample that's three strips plus both borders across always has room.

**Options** can be left out. Pass `Options<F64> { tolerance: 1e-9 }` if rounding may differ, since the default is an exact match. src/options.stet has the others: the numbers of tilings and probes, the seed, extra values to disturb cells with, whether to probe flat grids too, and whether to make up samples.

`examine` fails with a `Problem` if it can't measure anything, as when the samples are too small or all one value. If the operation fails, that failure reaches you unchanged.

## What you get back
| In the report | Meaning |
|-|-|
| `is_enough()` | The tiler had no errors, and its border covers the recommended one |
| `reach`, `needs_corners` | How far influence was seen to come from. `left: 2` means that a cell needs the two on the left of its block |
| `recommended` | A border that covers the reach and passed every tiling, or none |
| `remedy` | If there's none, a tiler that did pass, with other edges, with corners or with a larger block |
| `signs` | `:narrow_border`, `:splits_blocks`, `:missing_corners`, `:wrong_edges`, `:wraps_around`, `:position_dependence`, `:global_dependence`, `:untested_blocks`, `:hidden_influence` or `:unexplained` |
| `trials` | Each tiling of each sample, with its error map: the grids `errors.differences` and `errors.zones` |
| `made_up` | The samples that were added. If a trial's `sample` is past yours, it's `made_up[trial.sample - samples.size]` |
| `count(zone)`, `worst_trial()`, `summary()` | Totals, the trial with the most wrong cells, and a few lines to print |

`:untested_blocks` is given if nothing is recommended or offered, and the samples can test the reach but not the whole blocks that cover it. It has that border, which takes a larger sample.

Each wrong cell is in one zone.

| Zone | Mark | The cell needs |
|-|-|-|
| `:seam` | `#` | cells across a seam that its tile wasn't lent |
| `:corner` | `+` | those across two seams, or a corner that wasn't borrowed |
| `:outer_edge` | `E` | cells past the grid's edge |
| `:seam_at_edge` | `*` | both, so either could be the cause |
| `:elsewhere` | `?` | neither, which points to position or global dependence |

`run_tiled(grid, tiling, tiler, operation)` returns the joined result for a trial's tiling, or for one of your own. It refuses one that cuts through a block, with `tiling_splits_block`, and one that has a tile under the smallest, with `tile_too_small`.

A pass is evidence about these samples, and not a proof about your operation, so use samples that have the features of your real data, right up to every edge. Blank parts can still hide:
- A fault that takes a feature which a random mix of a few values doesn't have, such as a long line, a smooth slope or a rare value, if your samples don't have it where the fault is.
- A fault in a sample that's mostly blank, or nearly so, but has no blank edge. One odd cell on each edge is enough for nothing to be added.
- Wrong padding on a very short edge, where the mix can match it by chance. On a signal, mirroring can pass for repeating the edge. With only two values, so can a constant at the far end.
- Any fault that misses your samples' busy parts, if `makes_up_samples` is off.

Only a tiler without corners is run block by block, with each block as a tile by itself as far as the smallest tile allows, and at first only with the narrowed border. That leaves two limits:
- With corners, a rare feature that needs either the cell on its left or the one above it can go unseen, if no tiling cuts both at once. A border of 0 then passes, though it gets that cell wrong. It's also the remedy for a tiler without corners whose border is too narrow for such a feature, which is said to be missing corners.
- Without corners, your own border is run that way only if the narrowed one fails. So it can be approved though what fills its own, wider corners would mislead the operation at a rare feature.

Expect about 200 whole runs' worth of work for each sample, made up or not, and more with a wide border. Without corners, a border of b adds up to (2b + 1)² more, or several times that if a narrower one fails only block by block. A block adds up to 16 runs for each cell along its longer side, and trying a block as a remedy costs about as much again. A 3 x 3 blur of 1024 x 1024 bytes takes under a second. The error maps take about 110 bytes for each cell of a sample.

## What's proved
These hold for calls that return. Those that speak of the operation's results are for an operation that changes nothing outside itself and uses no ports. Those about `examine` are proved for the cell types and operations that demo/ and test/ pass to it, and not for every one. To have one proved for yours, claim it on your own function that calls `examine`.

- **Tiles.** In every trial, each cell is in the interior of exactly one tile, and the joined result has what the operation gave for that cell in that tile. A piece is its tile plus the border, cut short at an edge that clips, and holds the grid's own cells. What fills padding and unborrowed corners is only tested.
- **Blocks.** Every tiling that's tried cuts only between blocks, and `run_tiled` refuses just those that fit and don't. In such a tiling, a border of whole blocks gives pieces that start at multiples of the block, and are whole blocks across where the grid is. A recommended border or a remedy's is whole blocks, apart from sides of an approved tiler's own border. That the other borders which are tried on the way, and the shifted pieces, stay on your blocks is only tested. So is which block is offered.
- **The smallest tile.** A sample that's under it is refused. No tiling that's tried has a tile under it, nor does the run block by block, and no piece of such a tiling is smaller. `run_tiled` refuses just those tilings that pass its other checks and have such a tile, and never gives the operation a smaller piece (proved for the types and operations that are passed to it here). The length that's kept of a shifted sample is never under it, and a remedy keeps it. That these account for every piece in `examine`, and that a refusal comes before any call, are only tested.
- **Made-up samples.** Your samples come first, unchanged. Just one is added for each size that was found to have a blank edge, and none if the option is off. Below, "sample" takes in these too. Finding blank edges, and what fills a made-up sample, are only tested.
- **Tilings.** Each tiling that's tried fits its sample and has a trial in the report, apart from the block-by-block run below and those of a remedy's block. They include strips each way, which are one block thick, or no more blocks than the smallest tile takes. The last may also have a leftover that's too thin to be a tile. The choice of the others, and the order of a tiling's widths and heights, are only tested.
- **Reach.** Every planned disturbance is made, one cell at a time, and every result that it changes by more than the tolerance is within the reported reach, counting from the edge of its block. The plan has each sample's corners, edge middles and center, or every cell if `random_probes` is that large. It also has the four corners of the block that holds the center, and a cell in each of that block's rows and columns. The choice of values, of random cells and of cells on flat grids is only tested. So is that the reach is no wider than what was seen.
- **Recommendations.** A recommended border, or a remedy, borrows as far as every such influence went beyond a block, and borrows corners if any left the block on both axes. A remedy with another block is probed again, and goes by that block throughout. That this repeats all of the first disturbances is only tested. Along an axis where it wraps, that may be the other way around the grid. It matched the whole result, within the tolerance, in every cell of every tiling of every sample. If it has no corners, it also matched block by block, in tiles that are that thin both ways. That it's narrow, and that one is found when your own border is wrong, are only tested.
- **Sample size.** Your border, a recommended one and a remedy's each have a sample that's large enough to test them, as described above. That's checked on every call, and what's proved is that the check is exact and never skipped. Along each axis where some sample is too small for a recommended or a remedy's border, a large enough one went wrong with a narrower border, or showed influence going that far, rounded up to whole blocks. The same holds of each side by itself, if any sample goes wrong with one block less there. That's checked on every call too, and proved never to be skipped. Telling how far influence went on those samples is only tested, and for that a sample needs no room for a seam. Whether thick strips are kept apart, and the check on a lone seam, are only tested too.
- **The verdict.** `is_enough()` is true only if your tiler covers the reach, borrows the corners that were seen to be needed, and matches in every cell of every tiling. Such a tiler is always approved, unless it has no corners and fails block by block with its own border. One that's turned down always gets a sign. Which signs it gets is only tested.
- **Error maps.** A map has each cell's difference from the whole result, and marks a cell exactly when that's more than the tolerance or is NaN. For F64 cells, no tolerance lets a NaN or an infinity pass for anything else. The differences of integers, F32s, Bools and arrays are only tested. Every difference is rounded to an F64.
- **Zones.** Given a reach from the edges of its block, a wrong cell is put at the outer edge (`E` or `*`) exactly when that reach goes past the edge. It's put at a seam (`#`, `+` or `*`) exactly when that reach takes in a place across a seam that its tile wasn't lent. Unless the tiler clips, that place may be past the edge. The reach is the recommended border, or the remedy's if it keeps your block. Otherwise its choice is only tested, and so are the choice between `#` and `+`, and telling whether your tiler clips, pads or wraps.

Also only tested are the report's totals, pictures and summary, the search for position dependence, that the operation sees only values that you supplied, that the same call gives the same report, and that good input isn't refused with a `Problem`. The tests use operations with known faults, and compare every cell of every map with a plain tiler, on generated stencils, borders, edges, corners, blocks and smallest tiles. Indexes and sums that aren't proved are checked at run time.
