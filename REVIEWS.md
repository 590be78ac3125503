# Reviews

## 2027-01-09, at 40e8ae8
I read all the code, and called it from programs that aren't committed.
- About 39,000 generated calls mixed stencils, pooling, stripes, edges, corners, blocks and smallest tiles, mostly on cramped samples. Each tiler that was approved, recommended or offered was then run on a larger grid. 35 were wrong there, all on samples with just one place for a seam along some axis (bugs 1 and 2). None panicked, gave the operation a piece under the smallest tile, or failed a right tiler.
- By hand, I tried the gaps that README.md and NOTES.md name, the same sample twice, 200 samples at once, and a border, a block and a smallest tile of 2^56.
- A 7 x 7 sum of 2048 x 2048 integers took 24 s, and a signal of a million cells took 7 s.

LAND is TICKET.md's. BOX(r) sums the cells within r each way, and POOL(k) gives each cell the sum of its k x k block, counted from the piece's first cell. Both repeat the nearest cell past the piece's edge. NET is BOX(1), POOL(4), BOX(1). Whatever isn't given is the default, and LAND is 64 x 64.

### Bugs
1. **A wrong tiler passes when the smallest tile leaves one place for a seam.**
   - Input: BOX(9), then POOL(8), then BOX(8), on LAND, with a border of 24 and a smallest tile of 32 x 32.
   - Right answer: FAILED, or refused with `too_few_cuts`. The pooling depends on position, and NOTES.md's rule 6 says that no border is recommended just because the samples were too small to show it failing. On LAND at 128 x 128 this tiler is FAILED, and its legal tiling with widths of 50 and 78 gets 9,984 of 16,384 cells wrong.
   - It gave: PASSED with no signs, and 24 recommended. With a border of 0, it's FAILED, and the only sign is a narrow border that needs 24.
   - So does an operation with no reach: add x mod 16 within the piece, on LAND at 30 x 30, with a block of 8 x 8, a smallest tile of 12 x 12 and a border of 0. It's PASSED with no signs, though widths of 24 and 40 get 2,560 cells of LAND wrong. At 32 x 32 it's refused, and with no smallest tile it's FAILED.
2. **A remedy that doesn't work is offered on such a sample.**
   - Input: BOX(4), then POOL(2), on LAND at 14 x 24, with a border of 1 and a smallest tile of 7 x 7.
   - Right answer: a remedy with a block of 2 x 2 and a border of 4, as on LAND at 64 x 64, or else no remedy, or a refusal. Rule 6 covers remedies too.
   - It gave: position dependence along y alone, and "It passes with border left 5, right 5, up 4, down 4; … block 1 x 2". With that tiler, widths of 8 and 56 get 3,582 of LAND's 4,096 cells wrong.
3. **Wrong padding is called unexplained when the sample isn't whole blocks.**
   - Input: POOL(8) on LAND at 60 x 60, with a block of 8 x 8, a border of 8 and `:constant(0)` edges.
   - Right answer: the sign `:wrong_edges`, since SPEC.md promises signs of wrong edge handling. The padding is the only fault. Just the last four rows and columns are wrong, even in a single tile, and the same tiler passes if it clips. With BOX(1) before the pooling, that sign is given.
   - It gave: FAILED, with 0 recommended and `:unexplained` as the only sign. All 4,640 wrong cells are `?`, which README.md says points to position or global dependence. NOTES.md allows that zone, but says nothing of the sign.

### For the owner to decide
These are documented or look deliberate, but each could mislead a user. In the first three, a rare feature is a few values such as 150 and 151, in a LAND that also has one 250, one 500 and one 1000, so that no cell is disturbed with the feature's values.
- **Thick strips can approve too narrow a border, and the report doesn't warn of it.** The operation marks a 151 that has a 150 on its left, and the 151 is at (20, 20). With a smallest tile of 7 x 7, a border of 0 is PASSED, and a right border of 1 is told that 0 will do. With no smallest tile, the need is found. Should strips also be tried from other origins?
- **A feature that needs either of two sides is missed.** The operation marks a 151 that has a 150 on its left or above it, and the one at (20, 20) has both. A border of 0 is PASSED. Without corners, it's said to be missing corners, and the remedy is a border of 0 with corners.
- **Without corners, a border can be approved though its filled corners mislead.** The operation marks a 151 that has a 151 at its upper left, and the only 151 is at (20, 20). A border of 1 is PASSED, but cuts at 20 both ways get that cell wrong.
- **Nearly blank edges hide wrong padding.** The least of a cell's four neighbors, repeating the nearest, passes with `:constant(0)` edges on a sample whose margin is 0 but for one 9 on each edge. On a signal of 0s and 1s with blank ends, BOX(1) passed with `:mirror` edges for 24 seeds of 100, and for all of them with `makes_up_samples` off.
- **Errors that seams cause can be marked `E`.** NET on LAND, with a border of 8 and no block, has 6,478 wrong cells "at the outer edge". But the tiler clips, and a single tile has no errors. That follows the table of zones, but a user could read rule 4 as ruling it out.
- **Position dependence is "unexplained" if the reach is wide for the sample.** Bug 1's network with no smallest tile is FAILED on LAND, with that sign alone. At 128 x 128, with bug 1's tiler, it gets a period of 8 and a remedy. Nothing says that a larger sample would tell. Likewise, BOX(1) with a block of 8 x 8 and a border of 0 is called global dependence at 16 x 16, though that sign does mention a larger sample.
- **A sample that holds the smallest tile can still be refused,** which is NOTES.md's open question. With 7 x 7, a right tiler is refused with `too_few_cuts` on 200 x 7, even if neither it nor the operation looks up or down. That problem's message asks for "more than two such tiles each way", but it's also given for 24 x 24 with a smallest tile of 9 x 9 and a block of 8 x 8.
