# seams
Large images, maps and simulation grids are often processed in tiles. Each tile borrows a border of cells from its neighbors, and if that border is too narrow, the joined result has seams.

This Stet package tests whether your operation gives the same result in tiles as it does on a whole grid. It measures the border that the operation needs, maps the cells that came out wrong, and names the likely cause.

## Run it
Add the package to your project with `stet add PATH/TO/THIS/FOLDER tiles/seams`. Then call `examine` with three things:
- The **samples** are grids that look like your real data.
- The **tiler** says how your program cuts tiles, starting with the border that you believe is enough.
- The **operation** is the function to test. It's given one **piece** at a time, which is a tile with its border.

This program tests a border of 1, for an operation that looks two cells to the left. Save it as src/main.stet, and run it with `stet run src/main.stet`.

```stet
import tiles/seams { Border, Grid, Tiler }

// Each cell becomes the mean of itself and the two on its left.
fn smear(grid: Grid<F64>) -> Grid<F64> {
  Grid.filled_by(grid.width, grid.height, (x, y) => {
    (grid.at(x, y) + grid.nearest(x - 1, y) + grid.nearest(x - 2, y)) / 3.0
  })
}

fn main() -> u8 {
  sample = Grid<F64>.filled_by(16, 4, (x, y) => F64(3 * ((x * x + y) % 7)))
  tiler = Tiler<F64> { border: Border.all(1) }
  report = seams.examine([sample], tiler, (piece, _) => smear(piece))

  Console.print(report.summary())
  if report.worst_trial() is some(trial) { Console.print(trial.errors.picture()) }
  if report.is_enough() { 0 } else { 1 }
}
```
It prints this, and exits with 1.
```text
FAILED with border left 1, right 1, up 1, down 1; x edges clip, y edges clip
Observed reach: left 2, right 0, up 0, down 0, without corners
Recommended border: left 2, right 0, up 0, down 0
Trials with errors: 9 of 11
  132 wrong cells at seams (#), off by up to 5
Narrow border: it needs left 2, right 0, up 0, down 0.
..###.######.###
..###.######.###
..###.######.###
..###.######.###
```
demo/main.stet shows five common mistakes, and the map that each one leaves.

## Read the report
The first line of the summary is the verdict. PASSED means that no tiling had a wrong cell, and that your border covers the recommended one. It's evidence about these samples and not a proof about your operation, so read [the limits](#limits) before you rely on it.

The package disturbs one cell at a time, and the **reach** is how far that was seen to affect others. Here, `left 2` means that each cell needs the two on its left. The **recommended border** covers the reach and passed every tiling, so use that one. If no border works, the report may offer a **remedy** instead, on a line that starts "It passes with". That's a tiler with other edges, with corners or with a larger block.

A **trial** is one sample cut in one way. The picture is the map of the worst trial, with a dot for each right cell. Each wrong cell is counted in one zone, which says what the cell was near.

| Mark | Zone | What it means |
|-|-|-|
| `#` | `:seam` | It needs cells across a seam that its tile wasn't lent. |
| `+` | `:corner` | It needs cells across two seams, or a corner that wasn't borrowed. |
| `E` | `:outer_edge` | It needs cells past the grid's edge. Unless something wraps, it's wrong with no seams too. |
| `*` | `:seam_at_edge` | It's near both a seam and the edge, so either could be the cause. |
| `?` | `:elsewhere` | Neither explains it, which points to position or global dependence. |

The summary also has a line for each **sign** of what's wrong.

| Sign | What it means |
|-|-|
| `:narrow_border` | Your border doesn't cover the one that's needed. |
| `:splits_blocks` | Your border isn't whole blocks, so pieces start or end inside one. |
| `:missing_corners` | Tiles need cells from their diagonal neighbors, and your tiler doesn't borrow those. |
| `:wrong_edges` | Your tiler and the operation treat the grid's outer edge differently. |
| `:wraps_around` | Influence leaves by one edge and comes in at the opposite one, and your tiler doesn't wrap. |
| `:position_dependence` | The result depends on where a piece starts. The sign gives the period, if there is one. |
| `:global_dependence` | Influence went farther than any border that the samples can test. |
| `:untested_blocks` | Nothing passed, and it takes a larger sample to test the whole blocks that cover the reach. |
| `:hidden_influence` | The recommended border is wider than the reach, in whole blocks. Other data may need more still. |
| `:unexplained` | There are errors, and no other sign accounts for them. |

Your code can read the same things from the report's `is_enough()`, `reach`, `needs_corners`, `recommended`, `remedy`, `signs` and `count(zone)`. Each of its `trials` has a tiling and a map, as the grids `errors.zones` and `errors.differences`.

## How large a sample to give
**To test a border of b, give one sample that's at least 2b + 2 cells across.** That goes for your own border and for the one that turns out to be needed, so leave room to spare. The same sample has to be large enough on both axes, since a wide one and a tall one don't add up. An axis with no border and no blocks can be a single cell, so a signal is a grid of height 1.

[Some tilers](#the-tiler) need more along an axis.

| If the tiler | Then the sample |
|-|-|
| has blocks of k > 1 | needs 2b + 2k cells, even if b is 0, though it needn't be whole blocks |
| has a smallest tile that's longer than its block | needs two places for a seam, so a smallest tile of 7 takes 15 cells |
| has a smallest tile, and b is wider than the reach | needs room for its first and last strips, with their borders, to share no cell |
| wraps, and b is wider than the reach | needs 4b + 2k cells, where k is 1 if there are no blocks |

In the last two rows, b is a side of the border that would be recommended or offered, which can be narrower than yours, and the reach is rounded up to whole blocks. A strip is the thinnest tile that your tiler allows. Three strips plus both borders are always enough for a smallest tile.

You can add smaller samples too, down to the smallest tile. But a large enough sample has to need the border, so the call is [refused](#refusals) if only the small ones do. Put the features of your real data in the large sample, right up to every edge.

## The rest of the interface
The full call is `examine(samples, tiler, operation, options)`.

### The tiler
| Field | What to put there |
|-|-|
| `border` | `Border.all(2)`, or `Border { left: 2, up: 1 }` |
| `x_edges`, `y_edges` | What lies past the outer edge: `:clip` (the default, no padding), `:nearest` (aa\|abcd), `:reflect` (ba\|abcd), `:mirror` (cb\|abcd), `:wrap` or `:constant(value)` |
| `borrows_corners` | False, if nothing comes from diagonal neighbors |
| `block` | `Block { width: 8, height: 8 }`, if tiles are only cut at multiples of that. The default is 1 x 1 |
| `smallest_tile` | `TileSize { width: 7, height: 7 }`, if no tile is narrower or shorter than that, not counting its border. The default is 1 x 1 |

**Blocks** are for pooling networks and block codecs. They count from the grid's first cell, and the last may be cut short. Every tiling is cut between blocks. The reach and the zones are still in cells, but count from the edges of a cell's block.

Your border needn't be whole blocks, but if it is, every piece stays on them. If the operation depends on position with a period, that period is tried as the block, and offered as the remedy if it works.

**A smallest tile** is for an operation that can't take a thin piece. The operation is never given a piece that's narrower or shorter, and a remedy keeps your smallest tile.

### The operation
The operation takes a piece and its `Place` in the whole grid. It returns a grid of the piece's size, whose cells may have another type, and it has to give the same result each time.

It may get pieces that your own program would never cut. They can be as thin as your smallest tile, or be cut to try another block. If influence seems to wrap, a piece's place can be outside the grid, even if your tiler clips. If the operation fails on any piece, that failure reaches you unchanged.

### Samples
Make a sample with `Grid.filled_by` or `Grid.of_cells`. A cell can be a number, a Bool, an array such as `[u8; 3]`, or your own type with a line for `Cell` that gives its `difference`.

An edge is blank if its outermost row or column holds one value throughout, as a signal's ends always do. A blank edge can hide wrong padding, and patterns that are tied to the piece. So for each size of sample that has one, the package **makes up** another sample, as a random mix of the values that it disturbs cells with. These count as yours do, and are numbered after them. If a trial's `sample` is past yours, it's `report.made_up[trial.sample - samples.size]`.

### Options
You can leave the options out. The default is an exact match, so pass `Options<F64> { tolerance: 1e-9 }` if rounding may differ. Set `makes_up_samples` to false if your operation can't take a random mix. src/options.stet describes the others, such as the seed and the numbers of tilings and probes.

### Refusals
`examine` fails with a `Problem` if it can't measure anything.
- Before it calls the operation, it checks the samples. It gives the first of these that applies: `no_samples`, `sample_under_smallest_tile`, `samples_too_small`, `too_few_cuts` (under two places for a seam) and `no_contrast` (every cell is the same).
- A border that passes has to be testable too. So the call can still end with `samples_too_small` or `too_few_cuts`, or with `untested_border` if only samples that are too small need that border.
- It gives `size_changed` or `not_repeatable` if the operation changes a piece's size, or gives two results for one input.

### Running one tiling
`run_tiled(grid, tiling, tiler, operation)` returns the joined result for a trial's tiling, or for one of your own. It refuses a tiling that doesn't fit the grid (`tiling_does_not_fit`), cuts through a block (`tiling_splits_block`) or has a tile under the smallest (`tile_too_small`).

### Time and memory
Expect about 200 whole runs' worth of work for each sample, made up or not, and more with a wide border. A 3 x 3 blur of 1024 x 1024 bytes takes under a second. The error maps take about 110 bytes for each cell of a sample.

Without corners, a border of b adds up to (2b + 1)² more runs, or several times that if a narrower one fails only with each block as a tile. A block adds up to 16 runs for each cell along its longer side, and trying a block as a remedy costs about as much again.

## Limits
### A wrong tiler can pass
- **A global operation can pass,** with hidden influence as the only warning, and a remedy never has that sign. It happens if every tile sees what the operation depends on, because that's in the very middle of the sample or all over it. If a border is wider than the reach, try a larger sample that has the feature just once, away from the middle.
- **A made-up sample can miss wrong padding,** as it does for an erosion, or for a sum on a map with a NaN margin. Add a sample whose foreground or real data runs right to the edges.
- **A made-up sample lacks long lines, smooth slopes and rare values.** If a fault could take such a feature, put one wherever the fault could be, including the edges.
- **A sample that's mostly blank can hide a fault,** and one odd cell on each edge is enough for nothing to be made up. With `makes_up_samples` off, any fault that misses the busy parts is hidden. Add a sample that's busy all over.
- **On a very short edge, wrong padding can match by chance.** On a signal, mirroring can pass for repeating the edge. With only two values, so can a constant at the far end. Give samples whose last few cells differ, or try several seeds.
- **Thick strips can miss a rare feature,** since a smallest tile keeps them from putting a seam beside every block. Repeat the feature at several offsets, or cut through it yourself with `run_tiled`.
- **With corners, a rare feature that needs either of two sides can go unseen.** If the cell on its left or the one above will do, and no tiling cuts both at once, a border of 0 passes. A tiler without corners whose border is too narrow for it is said to be missing corners, and is offered that border of 0. Cut both sides of the feature with `run_tiled`.
- **Without corners, your own border may never be run with each block as a tile.** That run uses the narrowed border, and yours only if that one fails. So yours can pass though what fills its wider corners misleads the operation at a rare feature. Use the recommended border, or try yours with `run_tiled`.

### A diagnosis can mislead
- **"Unexplained" can hide a known cause.** There are four to rule out:
  - It may be wrong padding on a sample that isn't whole blocks. Try edges that clip.
  - It may be a wrapping influence that's under the tolerance. Lower the tolerance, or try edges that wrap.
  - It may be a threshold at the median, which is global. Work the threshold out once, from the whole grid.
  - It may be position dependence whose reach is wide for the sample. Try a larger sample.
- **A zone says what a cell is near, and not why it's wrong,** so wrong padding can be marked `?`. Look at the first trial, which has no seams.
- **Beside position dependence, a thin sample can add a false sign of wrong edges.** Leave the thin sample out, and see whether the sign stays.
- **With a block and wrong edges, a border that's wide enough can be called narrow.** Mend the edges first, and run it again.
- **The example of global dependence may come from a flat grid** of the sample's size, so it may not happen in the sample that it names. To repeat it, fill a grid of that size with one of the sample's values, and disturb the same cell.

### The search ends
- **A period over 16 blocks gets no period and no remedy.** Try a larger block that divides the period that you suspect. A block of 2 finds a period of 32.
- **No border is tried that's over 256 blocks wider than both yours and the reach,** on any side, with each rounded up to whole blocks. A hidden need beyond that is reported as unexplained. Give a wider border of your own, and the search goes farther.

## What's proved and what's only tested
The proofs have these bounds.
- They're about calls that return, and about an operation that changes nothing outside itself and uses no ports.
- The rules about `examine` and `run_tiled` are proved for the cell types and operations that this project passes to them. To have one proved for yours, claim it on your own function that makes the call. src/promises.stet has the rules about the report.
- "Every tiling" means every one that's tried, and not every one that your program could cut. "Every sample" includes the made-up ones.
- Along an axis where a tiler wraps, influence may be measured the other way around the grid.

### Proved
- **The verdict.** `is_enough()` is true only if your tiler covers the reach, borrows the corners that were seen to be needed, and matches in every cell of every tiling. Such a tiler is approved, unless it has no corners and fails with each block as a tile. One that's turned down always gets a sign, though that may be `:unexplained`.
- **Recommendations and remedies.** Each covers every influence that was seen from beyond a block, and borrows corners if any was diagonal. It matched the whole result, within the tolerance, in every cell of every tiling of every sample. Without corners, it also matched with each block as a tile, as far as the smallest tile allows. No side is over 256 blocks wider than both yours and the reach. A remedy goes by its own block, and by its own disturbances.
- **Reach.** If a disturbance changes a result by more than the tolerance, it's within the reported reach of that result's block. Cells are disturbed one at a time, at each sample's corners, edge middles and center, or everywhere if `random_probes` is that large. So are the corners of the block that holds the center, and a cell in each of its rows and columns.
- **Tiles.** In every trial, each cell is in the interior of exactly one tile, and the joined result has what the operation gave for it there. A piece is its tile plus the border, cut short at an edge that clips, and holds the grid's own cells.
- **Tilings.** Each one fits its sample and has a trial in the report, except for the run with each block as a tile and the tilings of a remedy's block. They include strips each way, as thin as the block and the smallest tile allow, where the last strip takes any leftover that's too thin to be a tile. Along each axis, one has its last cut as late as is allowed.
- **Error maps.** A map has each cell's difference from the whole result, rounded to an F64. It marks a cell exactly when that's more than the tolerance or is NaN. For F64 cells, no tolerance lets a NaN or an infinity pass for anything else.
- **Zones.** These go by the recommended border, or by the remedy's if it keeps your block. A wrong cell is at the outer edge (`E` or `*`) exactly when that goes past the edge from its block. It's at a seam (`#`, `+` or `*`) exactly when that takes in a place across a seam that its tile wasn't lent, which may be padding.
- **The exception for `E`.** A cell that's right when its sample is run as one tile is never `E`, unless your tiler wraps on either axis or the report has `:wraps_around`. Where it would have been, it's `*` if your border doesn't cover the one that passed with your block, and `?` otherwise.
- **Blocks.** Every tiling cuts only between blocks. With a border of whole blocks, its pieces start on blocks, and are whole blocks across where the grid is. A border that's recommended or offered is whole blocks, though an approved tiler may keep sides of its own.
- **The smallest tile.** A sample that's under it is refused, and a remedy keeps it. No tile or piece of any tiling is under it, nor is the length that's kept of a shifted sample.
- **Made-up samples.** Your samples come first, unchanged. Just one is added for each size that was found to have a blank edge, and none if the option is off.
- **Your own tiling.** `run_tiled` gives each of its three refusals for just the tilings that it's meant for, and never gives the operation a piece that's under the smallest tile.

### Checked on every call
These checks are proved never to be skipped.
- **Sample size.** Your border, and any that's recommended or offered, has a sample of 2b + 2 or 2b + 2k, with two places for a seam where the smallest tile calls for them. That check is proved to be exact, too.
- **Small samples.** If some sample is too small for a border that's recommended or offered, a large enough one has to show a need for that width. It does so by going wrong with less, or by influence that goes that far, in whole blocks. That applies to each axis, and to each side where some sample goes wrong with one block less.
- **Wrapping.** Take a side of b that's recommended or offered along an axis that wraps, and is wider than the reach in whole blocks. Either every sample is at least 4b + 2k across, or one that is goes wrong with a block less on that side.

### Only tested
The tests use operations with known faults. They also compare every cell of every map with a plain tiler, on generated stencils, borders, edges, corners, blocks and smallest tiles. Only the tests cover these:
- **The call.** Good input isn't refused, samples that are too small for your tiler are refused before the operation is called, and the same call gives the same report.
- **The signs.** The report gives the right signs, finds position dependence and wrapping, and has the right totals, pictures and summary.
- **The search.** A border is found when yours is wrong, it's narrow, and none is tried past the limit of 256 blocks. The right block is offered, and its disturbances repeat all the first ones.
- **The probes.** The right values, random cells and cells of flat grids are chosen, and the reach is no wider than what was seen. The operation sees only values that you supplied.
- **The pieces.** Padding and unborrowed corners are filled as described. Shifted pieces and the borders that are tried on the way stay on your blocks, and `examine` gives the operation no other piece that's too small.
- **The tilings.** The others are tried, with their widths and heights in the right order, including two seams that are one block apart.
- **The maps.** Integers, F32s, Bools and arrays get the right differences. Zones choose rightly between `#` and `+`, tell whether your tiler clips, pads or wraps, and use the right reach if no border passes. No cell loses its `E` but by the exception above.
- **The samples.** Blank edges are found, and made-up samples are filled as described. It's worked out rightly whether a sample keeps thick strips apart, and how far influence went on the large samples, which count for that even without room for a seam.

Indexes and sums that aren't proved are checked at run time.
