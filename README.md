# seams
Tests whether a grid operation gives the same result in tiles as it does whole. You supply the operation, sample grids and the border that you believe is enough. The package tries uneven tilings, shifted origins and single-cell disturbances, and returns error maps, the reach on each side, a recommended border and signs of what's wrong.

Add it to a Stet project with `stet add PATH/TO/THIS/FOLDER tiles/seams`.

```stet
import tiles/seams { Border, Grid, Tiler }

// Each cell becomes the mean of itself and the two on its left.
fn smear(grid: Grid<F64>) -> Grid<F64> {
  Grid.filled_by(grid.width, grid.height, (x, y) => {
    (grid.at(x, y) + grid.nearest(x - 1, y) + grid.nearest(x - 2, y)) / 3.0
  })
}

fn main() -> u8 {
  sample = Grid<F64>.filled_by(16, 4, (x, y) => F64(3 * ((x * x + y) % 7)))
  tiler = Tiler<F64> { border: Border.all(1) }
  report = seams.examine([sample], tiler, (piece, _) => smear(piece))

  Console.print(report.summary())
  if report.worst_trial() is some(trial) { Console.print(trial.errors.picture()) }
  if report.is_enough() { 0 } else { 1 }
}
```
```text
FAILED with border left 1, right 1, up 1, down 1; x edges clip, y edges clip
Observed reach: left 2, right 0, up 0, down 0, without corners
Recommended border: left 2, right 0, up 0, down 0
Trials with errors: 9 of 11
  132 wrong cells at seams (#), off by up to 5
Narrow border: it needs left 2, right 0, up 0, down 0.
..###.######.###
..###.######.###
..###.######.###
..###.######.###
```
demo/main.stet shows five common mistakes, and the map that each one leaves.

## What you supply
`examine(samples, tiler, operation, options)`

**Samples** are made by `Grid.filled_by` or `Grid.of_cells`. A cell can be a number, a Bool, an array such as `[u8; 3]`, or your own type with a line for `Cell` that gives its `difference`. To test a border of b, some sample has to be at least 2b + 2 cells across on that axis, and the same sample has to be large enough for the other axis too. Along an axis whose block is k > 1, it takes 2b + 2k, even if b is 0. Samples needn't be whole blocks. Smaller samples are welcome, down to the smallest tile, but a border that only they need is refused. A signal is a grid of height 1, with no border up or down.

Along an axis that wraps, a border of half the sample shows each tile nearly all of it, and so can pass for a global operation. There, a side of b that's wider than the observed reach, in whole blocks of k, is trusted only if a sample at least 4b + 2k across needs it. Otherwise the call is refused with `untested_border`. That goes by the border that would be recommended or offered, which can be narrower than yours. Along other axes there's no such limit, so a global operation can pass with a border of nearly half the sample, if what it depends on is in the very middle. If the report has hidden influence and a border like that, try a larger sample.

An edge is blank if its outermost row or column holds one value throughout, even if that's a single cell, as a signal's ends are. Blank edges can hide wrong padding and patterns that are tied to the piece. So for each size of sample that has one, a sample of that size is made up: a mix, by the seed, of the values that cells are disturbed with. Made-up samples are numbered after yours, and count as yours do. If your operation can't take such a grid, set the option `makes_up_samples` to false.

**The operation** takes a piece and its `Place` in the whole grid, and returns a grid of the piece's size, whose cells may have another type. It has to give the same result each time. Pieces can be as thin as your smallest tile, since borders narrower than yours are tried too. If influence seems to wrap, a piece's place can be outside the grid, even if your tiler clips.

**The tiler** says how your own program borrows.

| Field | Meaning |
|-|-|
| `border` | `Border.all(2)`, or `Border { left: 2, up: 1 }` |
| `x_edges`, `y_edges` | What lies past the outer edge: `:clip` (the default, no padding), `:nearest` (aa\|abcd), `:reflect` (ba\|abcd), `:mirror` (cb\|abcd), `:wrap` or `:constant(value)` |
| `borrows_corners` | Set it to false if nothing comes from diagonal neighbors |
| `block` | `Block { width: 8, height: 8 }` if tiles are only cut at multiples of that. The default is 1 x 1 |
| `smallest_tile` | `TileSize { width: 7, height: 7 }` if no tile is narrower or shorter than that, not counting its border. The default is 1 x 1 |

**Blocks** are for pooling networks and block codecs. They count from the grid's first cell, and the last may be cut short. Every tiling is cut between blocks, and the reach and the zones count from the edges of a cell's block, in cells. If your border is whole blocks, every piece starts at a multiple of the block, and is whole blocks across along each axis where its sample is. Your border needn't be whole blocks, and is examined as it stands. One that's recommended or offered is, except that if your tiler is right, no side is recommended wider than yours.

If an operation depends on position with a period, that period is tried as the block, and offered as the remedy if it works and the samples can test it. The reach, the trials and the signs of position dependence still go by your own block. The other signs go by the remedy.

**A smallest tile** is for an operation that can't take a thin piece. It's never given one that's narrower or shorter, and a remedy keeps your smallest tile. The same kinds of tiling are tried, with strips as thin as is allowed, and what's left over joins the last one. The same goes for the run block by block. Along each axis, some tiling also has its last cut as late as your block and smallest tile allow. Thicker strips can miss a rare feature, since they no longer put a seam beside every block.

A sample that's under the smallest tile is refused with `sample_under_smallest_tile`, before the operation is called. Along an axis where the smallest tile is longer than the block, the sample that tests a border also needs two places for a seam, or the call is refused with `too_few_cuts`. So a smallest tile of 7 x 7 takes a sample of 15 x 15. A remedy goes by its own block, and a block that leaves too few places isn't offered. A border that's wider than the observed reach, in whole blocks, is refused with `untested_border`, unless a sample that needs it keeps its first and last strips apart with that border. A sample that's three strips plus both borders across always has room for those two rules.

**Options** can be left out. Pass `Options<F64> { tolerance: 1e-9 }` if rounding may differ, since the default is an exact match. src/options.stet has the others: the numbers of tilings and probes, the seed, extra values to disturb cells with, whether to probe flat grids too, and whether to make up samples.

`examine` fails with a `Problem` if it can't measure anything, as when the samples are too small or all one value. If the operation fails, that failure reaches you unchanged.

## What you get back
| In the report | Meaning |
|-|-|
| `is_enough()` | The tiler had no errors, and its border covers the recommended one |
| `reach`, `needs_corners` | How far influence was seen to come from. `left: 2` means that a cell needs the two on the left of its block |
| `recommended` | A border that covers the reach and passed every tiling, or none |
| `remedy` | If there's none, a tiler that did pass, with other edges, with corners or with a larger block |
| `signs` | `:narrow_border`, `:splits_blocks`, `:missing_corners`, `:wrong_edges`, `:wraps_around`, `:position_dependence`, `:global_dependence`, `:untested_blocks`, `:hidden_influence` or `:unexplained` |
| `trials` | Each tiling of each sample, with its error map: the grids `errors.differences` and `errors.zones` |
| `made_up` | The samples that were added. If a trial's `sample` is past yours, it's `made_up[trial.sample - samples.size]` |
| `count(zone)`, `worst_trial()`, `summary()` | Totals, the trial with the most wrong cells, and a few lines to print |

`:untested_blocks` is given if nothing is recommended or offered, and the samples can test the reach but not the whole blocks that cover it. It has that border, which takes a larger sample.

Each wrong cell is in one zone.

| Zone | Mark | The cell needs |
|-|-|-|
| `:seam` | `#` | cells across a seam that its tile wasn't lent |
| `:corner` | `+` | those across two seams, or a corner that wasn't borrowed |
| `:outer_edge` | `E` | cells past the grid's edge, and is wrong with no seams too, unless something wraps |
| `:seam_at_edge` | `*` | both, so either could be the cause |
| `:elsewhere` | `?` | neither, which points to position or global dependence |

A cell that's right when its sample is run as one tile, with your tiler, is never marked `E`. Where it would have been, it's `*` if a border that yours doesn't cover is recommended, or is offered with your block. Otherwise it's `?`. The exception is wrapping: if your tiler wraps on either axis, or the report has the sign `:wraps_around`, it stays `E`.

`run_tiled(grid, tiling, tiler, operation)` returns the joined result for a trial's tiling, or for one of your own. It refuses one that cuts through a block, with `tiling_splits_block`, and one that has a tile under the smallest, with `tile_too_small`.

A pass is evidence about these samples, and not a proof about your operation, so use samples that have the features of your real data, right up to every edge. Blank parts can still hide:
- A fault that takes a feature which a random mix of a few values doesn't have, such as a long line, a smooth slope or a rare value, if your samples don't have it where the fault is.
- A fault in a sample that's mostly blank, or nearly so, but has no blank edge. One odd cell on each edge is enough for nothing to be added.
- Wrong padding on a very short edge, where the mix can match it by chance. On a signal, mirroring can pass for repeating the edge. With only two values, so can a constant at the far end.
- Any fault that misses your samples' busy parts, if `makes_up_samples` is off.

Only a tiler without corners is run block by block, with each block as a tile by itself as far as the smallest tile allows, and at first only with the narrowed border. That leaves two limits:
- With corners, a rare feature that needs either the cell on its left or the one above it can go unseen, if no tiling cuts both at once. A border of 0 then passes, though it gets that cell wrong. It's also the remedy for a tiler without corners whose border is too narrow for such a feature, which is said to be missing corners.
- Without corners, your own border is run that way only if the narrowed one fails. So it can be approved though what fills its own, wider corners would mislead the operation at a rare feature.

No border is tried, recommended or offered that's more than 256 blocks wider, on any side, than both your own and the observed reach, each rounded up to whole blocks. A remedy goes by its own block and reach. So a hidden need beyond that is reported as unexplained errors, and a wider border of your own makes the search go farther.

Expect about 200 whole runs' worth of work for each sample, made up or not, and more with a wide border. Without corners, a border of b adds up to (2b + 1)² more, or several times that if a narrower one fails only block by block. A block adds up to 16 runs for each cell along its longer side, and trying a block as a remedy costs about as much again. A 3 x 3 blur of 1024 x 1024 bytes takes under a second. The error maps take about 110 bytes for each cell of a sample.

## What's proved
These limits apply to every rule below.
- A rule is about calls that return. That good input isn't refused with a `Problem` is only tested.
- A rule about the operation's results is for an operation that changes nothing outside itself and uses no ports.
- The rules about `examine` and `run_tiled` are proved for the cell types and operations that this project passes to them, and not for every one. To have one proved for yours, claim it on your own function that makes the call.
- "Every tiling" means every one that's tried, and not every one that your program could cut. "Every sample" includes the made-up ones.
- Along an axis where a tiler wraps, influence may be measured the other way around the grid.

The rules:
- **Tiles.** In every trial, each cell is in the interior of exactly one tile, and the joined result has what the operation gave for it there. A piece is its tile plus the border, cut short at an edge that clips, and holds the grid's own cells. What fills padding and unborrowed corners is only tested.
- **Tilings.** Each one fits its sample and has a trial in the report, except for the run block by block and the tilings of a remedy's block. They include strips each way, as thin as the block and the smallest tile allow. The last strip also takes any leftover that's too thin to be a tile. Along each axis, one has its last cut as late as is allowed. Which other tilings are tried, and the order of their widths and heights, are only tested.
- **Blocks.** Every tiling cuts only between blocks. With a border of whole blocks, its pieces start at multiples of the block, and are whole blocks across where the grid is. A border that's recommended or offered is whole blocks, though an approved tiler may keep sides of its own. Which block is offered is only tested. So is that the shifted pieces, and the borders that are tried on the way, stay on your blocks.
- **The smallest tile.** A sample that's under it is refused, and a remedy keeps it. No tile or piece is under it in any tiling, or in the run block by block. Nor is the length that's kept of a shifted sample. That `examine` gives the operation no other pieces that are too small, and that a refusal comes before any call, are only tested.
- **Your own tiling.** `run_tiled` refuses a tiling if it doesn't fit the grid, cuts through a block or has a tile under the smallest, and gives those problems for no other. It never gives the operation a piece that's under the smallest tile.
- **Made-up samples.** Your samples come first, unchanged. Just one is added for each size that was found to have a blank edge, and none if the option is off. Finding blank edges, and what fills a made-up sample, are only tested.
- **Reach.** If a disturbance changes a result by more than the tolerance, it's within the reported reach of that result's block. Cells are disturbed one at a time, at each sample's corners, edge middles and center, or everywhere if `random_probes` is that large. So are the corners of the block that holds the center, and a cell in each of its rows and columns. The choice of values, of random cells and of cells on flat grids is only tested. So is that the reach is no wider than what was seen.
- **Recommendations.** A border that's recommended or offered covers every influence that was seen from beyond a block, and its tiler borrows corners if any was diagonal. It matched the whole result, within the tolerance, in every cell of every tiling of every sample. Without corners, it also matched block by block, as far as the smallest tile allows. A remedy with another block goes by that block, and by disturbances of its own. That those repeat all the first ones is only tested. So are that the border is narrow, and that one is found when yours is wrong. No side of it is over 256 blocks wider than both yours and the reach, each in whole blocks. That no wider one is tried on the way is only tested.
- **Sample size.** Your border, and any that's recommended or offered, has a sample that's large enough to test it (2b + 2 cells across, or 2b + 2k with blocks). That sample has two places for a seam along each axis where the smallest tile is longer than the block. That's checked on every call, and the check is proved to be exact and never skipped. That two seams one block apart are then tried is only tested.
- **Small samples.** If some sample is too small for a border that's recommended or offered, a large enough one has to show a need for that width. It does so by going wrong with less, or by influence that goes that far, rounded up to whole blocks. That applies to each axis, and also to each side where some sample goes wrong with one block less. It's checked on every call, and the check is proved never to be skipped. How far influence went on the large samples is only tested, and they count for that even without room for a seam. Whether a sample keeps thick strips apart is only tested too.
- **Wrapping.** Along an axis that wraps, take a side of b that's recommended or offered, and is wider than the observed reach in whole blocks. Either every sample is at least 4b + 2k across, or one that is goes wrong with a block less on that side. That's checked on every call, and the check is proved never to be skipped.
- **The verdict.** `is_enough()` is true only if your tiler covers the reach, borrows the corners that were seen to be needed, and matches in every cell of every tiling. Such a tiler is approved, unless it has no corners and fails block by block with its own border. One that's turned down always gets a sign, though that may be `:unexplained`. Which signs it gets is only tested.
- **Error maps.** A map has each cell's difference from the whole result, rounded to an F64, and marks a cell exactly when that's more than the tolerance or is NaN. For F64 cells, no tolerance lets a NaN or an infinity pass for anything else. The differences of integers, F32s, Bools and arrays are only tested.
- **Zones.** A wrong cell is put at the outer edge (`E` or `*`) exactly when the reach from its block goes past the edge. It's put at a seam (`#`, `+` or `*`) exactly when that reach takes in a place across a seam that its tile wasn't lent, which may be padding. But where that gives `E` to a cell that's right with no seams, it gets `*` or `?` as described above. So unless your tiler wraps or the report says that influence does, a cell that's marked `E` is wrong when its sample is run as one tile too. That no other cell loses its `E` is only tested. Otherwise a zone says what a cell is near, and not why it's wrong, so wrong padding can be marked `?`. The reach here is the recommended border, or the remedy's if it keeps your block. What's used otherwise is only tested. So are the choice between `#` and `+`, finding that influence wraps, and telling whether your tiler clips, pads or wraps.

Also only tested are the report's totals, pictures and summary, the search for position dependence, that the operation sees only values that you supplied, and that the same call gives the same report. The tests use operations with known faults, and compare every cell of every map with a plain tiler, on generated stencils, borders, edges, corners, blocks and smallest tiles. Indexes and sums that aren't proved are checked at run time.
