# Reviews

## 2027-01-09, at 40e8ae8
I read all the code, and called it from programs that aren't committed.
- About 39,000 generated calls mixed stencils, pooling, stripes, edges, corners, blocks and smallest tiles, mostly on cramped samples. Each tiler that was approved, recommended or offered was then run on a larger grid. 35 were wrong there, all on samples with just one place for a seam along some axis (bugs 1 and 2). None panicked, gave the operation a piece under the smallest tile, or failed a right tiler.
- By hand, I tried the gaps that README.md and NOTES.md name, the same sample twice, 200 samples at once, and a border, a block and a smallest tile of 2^56.
- A 7 x 7 sum of 2048 x 2048 integers took 24 s, and a signal of a million cells took 7 s.

LAND is TICKET.md's. BOX(r) sums the cells within r each way, and POOL(k) gives each cell the sum of its k x k block, counted from the piece's first cell. Both repeat the nearest cell past the piece's edge. NET is BOX(1), POOL(4), BOX(1). Whatever isn't given is the default, and LAND is 64 x 64.

### Bugs
1. **A wrong tiler passes when the smallest tile leaves one place for a seam.**
   - Input: BOX(9), then POOL(8), then BOX(8), on LAND, with a border of 24 and a smallest tile of 32 x 32.
   - Right answer: FAILED, or refused with `too_few_cuts`. The pooling depends on position, and NOTES.md's rule 6 says that no border is recommended just because the samples were too small to show it failing. On LAND at 128 x 128 this tiler is FAILED, and its legal tiling with widths of 50 and 78 gets 9,984 of 16,384 cells wrong.
   - It gave: PASSED with no signs, and 24 recommended. With a border of 0, it's FAILED, and the only sign is a narrow border that needs 24.
   - So does an operation with no reach: add x mod 16 within the piece, on LAND at 30 x 30, with a block of 8 x 8, a smallest tile of 12 x 12 and a border of 0. It's PASSED with no signs, though widths of 24 and 40 get 2,560 cells of LAND wrong. At 32 x 32 it's refused, and with no smallest tile it's FAILED.
2. **A remedy that doesn't work is offered on such a sample.**
   - Input: BOX(4), then POOL(2), on LAND at 14 x 24, with a border of 1 and a smallest tile of 7 x 7.
   - Right answer: a remedy with a block of 2 x 2 and a border of 4, as on LAND at 64 x 64, or else no remedy, or a refusal. Rule 6 covers remedies too.
   - It gave: position dependence along y alone, and "It passes with border left 5, right 5, up 4, down 4; … block 1 x 2". With that tiler, widths of 8 and 56 get 3,582 of LAND's 4,096 cells wrong.
3. **Wrong padding is called unexplained when the sample isn't whole blocks.**
   - Input: POOL(8) on LAND at 60 x 60, with a block of 8 x 8, a border of 8 and `:constant(0)` edges.
   - Right answer: the sign `:wrong_edges`, since SPEC.md promises signs of wrong edge handling. The padding is the only fault. Just the last four rows and columns are wrong, even in a single tile, and the same tiler passes if it clips. With BOX(1) before the pooling, that sign is given.
   - It gave: FAILED, with 0 recommended and `:unexplained` as the only sign. All 4,640 wrong cells are `?`, which README.md says points to position or global dependence. NOTES.md allows that zone, but says nothing of the sign.

### For the owner to decide
These are documented or look deliberate, but each could mislead a user. In the first three, a rare feature is a few values such as 150 and 151, in a LAND that also has one 250, one 500 and one 1000, so that no cell is disturbed with the feature's values.
- **Thick strips can approve too narrow a border, and the report doesn't warn of it.** The operation marks a 151 that has a 150 on its left, and the 151 is at (20, 20). With a smallest tile of 7 x 7, a border of 0 is PASSED, and a right border of 1 is told that 0 will do. With no smallest tile, the need is found. Should strips also be tried from other origins?
- **A feature that needs either of two sides is missed.** The operation marks a 151 that has a 150 on its left or above it, and the one at (20, 20) has both. A border of 0 is PASSED. Without corners, it's said to be missing corners, and the remedy is a border of 0 with corners.
- **Without corners, a border can be approved though its filled corners mislead.** The operation marks a 151 that has a 151 at its upper left, and the only 151 is at (20, 20). A border of 1 is PASSED, but cuts at 20 both ways get that cell wrong.
- **Nearly blank edges hide wrong padding.** The least of a cell's four neighbors, repeating the nearest, passes with `:constant(0)` edges on a sample whose margin is 0 but for one 9 on each edge. On a signal of 0s and 1s with blank ends, BOX(1) passed with `:mirror` edges for 24 seeds of 100, and for all of them with `makes_up_samples` off.
- **Errors that seams cause can be marked `E`.** NET on LAND, with a border of 8 and no block, has 6,478 wrong cells "at the outer edge". But the tiler clips, and a single tile has no errors. That follows the table of zones, but a user could read rule 4 as ruling it out.
- **Position dependence is "unexplained" if the reach is wide for the sample.** Bug 1's network with no smallest tile is FAILED on LAND, with that sign alone. At 128 x 128, with bug 1's tiler, it gets a period of 8 and a remedy. Nothing says that a larger sample would tell. Likewise, BOX(1) with a block of 8 x 8 and a border of 0 is called global dependence at 16 x 16, though that sign does mention a larger sample.
- **A sample that holds the smallest tile can still be refused,** which is NOTES.md's open question. With 7 x 7, a right tiler is refused with `too_few_cuts` on 200 x 7, even if neither it nor the operation looks up or down. That problem's message asks for "more than two such tiles each way", but it's also given for 24 x 24 with a smallest tile of 9 x 9 and a block of 8 x 8.

## 2027-01-09, at 1918bf0
A second review of the same code, from a project that imports it and isn't committed. It looked where the first didn't: tolerances, floats and NaN, influence that no one cell shows, tilers that wrap, operations that use their `Place`, samples of mixed sizes, and whether each sign is true.
- 6,000 generated calls mixed stencils, all the edges, stripes, blocks, smallest tiles and options, each on one roomy sample and up to two small or thin ones. Their signs were checked against the known faults, and each tiler that was recommended or offered was run on another grid. Two were wrong there (bug 1), and 15 calls blamed edges that were right (cut down to bug 5). None panicked, or gave a false period, wrap, position dependence or global dependence.
- The rest was by hand. README.md's 3 x 3 blur of 1024 x 1024 bytes took 0.6 s.

LAND and BOX are as above, and whatever isn't given is the default.

### Bugs
1. **With a smallest tile, a wrong tiler passes on a roomy sample, for a plain sum.**
   - Input: each cell becomes the sum of itself and the 10 on its right, mirroring past the piece's edge (cb|abcd). LAND is 1000 x 64, the border is `right: 10`, and the smallest tile is 7 x 1.
   - Right answer: FAILED, with a left border of at least 4. The tiler's legal tiling with widths of 993 and 7 gets 252 cells of this very sample wrong. No rare feature is involved, and the sample is far more than three strips plus both borders across.
   - It gave: PASSED with no signs, and `left 0, right 10` recommended, for 80 seeds of 100, including the default. It's the same on LAND at 1000 x 1, for 60 seeds. At 1001 x 1 it's FAILED with every seed, and needs `left 4`. With no smallest tile it's FAILED too.
2. **A tiler that wraps is approved for a global operation, because each tile sees nearly all of the sample.**
   - Input: each cell is subtracted from the piece's second-highest cell, counting ties. LAND has 200 in the nine cells from (10, 10) to (12, 12). The border is 31, and both axes wrap.
   - Right answer: FAILED with nothing recommended, as it is if the tiler clips, or else a refusal. No border works for this operation, and NOTES.md's rule 6 says that none is recommended or offered just because the samples were too small to show it failing. With the same sample made at 128 x 128, widths of 48, 32 and 48 get 4,096 cells wrong.
   - It gave: PASSED, with `left 30, right 31, up 30, down 31` recommended, and the sign of hidden influence. At 128 x 128 it recommends 62 and 63. Without corners, it says "It passes with" that border of 30 and 31, and there isn't even that sign.
3. **A tolerance turns two seconds into minutes.**
   - Input: each cell less the mean of its piece, on LAND as F64s at 100,000 x 1, with a border of 0 and a tolerance of 0.5.
   - Right answer: FAILED, in seconds. With no tolerance it takes 1.5 s, and 257 whole runs' worth of work. README.md says to expect about 200 for each sample, and more with a wide border, but the user's border is 0.
   - It took: 5 min 24 s, and 1,106,010 runs' worth. It then recommended `left 11034, right 7032`, with hidden influence and no sign of global dependence. sin(x / 16) at 200,000 x 1, with a tolerance of 0.01, was stopped after 9 minutes on a busy machine.
4. **With a tolerance, a blur that wraps is "unexplained", and none of its errors is at the outer edge.**
   - Input: the mean of the 11 x 11 cells around each cell, rounded down, wrapping around the piece. It's run on LAND with a border of 5, edges that clip and a tolerance of 1.
   - Right answer: `:wrong_edges`, `:wraps_around` and a remedy that wraps, with the errors marked `E`. SPEC.md promises signs of wrong edge handling, and that errors at the outer edge are reported as such. The edges are the only fault, and the same tiler is PASSED if it wraps. That answer is given with no tolerance, or for a mean of 9 x 9.
   - It gave: a reach of 0, no remedy, and `:unexplained` as the only sign. All 4,685 wrong cells are `?`, though the worst trial's map shows just a frame around the grid.
5. **Adding a thin sample gets right edges called wrong.**
   - Input: BOX(1), and then each cell's x within the piece is added to it. The border is 1, with `:nearest` edges on both axes. The samples are LAND, and LAND at 64 x 1 or at 2 x 2.
   - Right answer: position dependence alone, as with just the first sample. The tiler pads as the operation does, and on LAND with the 2 x 2 it's PASSED once the operation adds `place.x` too. README.md says that smaller samples are welcome.
   - It gave: `:wrong_edges` as well, "the tiler and the operation treat the outer edge differently".
6. **The example of global dependence can be one that doesn't happen in the sample that it names.**
   - Input: each cell is subtracted from the piece's highest, on LAND, with a border of 0.
   - Right answer: an example that the user can repeat, or one that says which grid it was seen on.
   - It gave: "disturbing (0, 0) changed (63, 0) in sample 0". No value from 0 to 100, which is all that LAND holds, does that.

### For the owner to decide
- **A made-up sample doesn't show wrong padding for an erosion, or on a map with missing data.** README.md warns of features that a random mix lacks, but these are everyday cases, and the summary only says that a sample was added. The least of the 5 x 5 cells around each cell, repeating the nearest, is PASSED with `:constant(0)` edges for 100 seeds of 100, on a disc of 1s among 0s. That tiler gets 496 cells wrong on 64 x 64 1s. BOX(3) is PASSED with the same padding for 18 seeds of 20, on LAND as F64s with a margin of four NaNs.
- **Common global operations get no sign of global dependence.** Marking the cells above the piece's median is only "unexplained", on LAND at 64, 128, 256 and 512 cells each way. With `probes_flat_grids` off, bug 6's operation is told that it needs `left 1, right 13, up 22, down 30`, with hidden influence.
- **A remedy never comes with the sign of hidden influence,** so its border looks as sure as any other. Bug 2 has an example.
- **A border that's wide enough can be called narrow.** BOX(1) on LAND, with a block of 8 x 8, a border of 1 and `:constant(0)` x edges, is told "Narrow border: it needs left 8, …", and has 784 wrong cells "where seams meet the edge". With `:nearest` there, the border of 1 is PASSED.
- **A period of 32 gets no period and no remedy,** since shifts stop at 16 blocks. Adding x mod 32 within the piece, on LAND at 256 x 64, gets the same sign as adding x, and nothing says that a block would cure it.
