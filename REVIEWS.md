# Reviews

## 2027-01-09, at ef4d832
No wrong answer or panic was found. There's one bug, and it's about speed.

### Bug: captions take 14 to 27 s on a deep disk, if children come first and folders have many sizes
- **Input.** The grid is 3840 by 2160, and the sequence is 0 to 99,990. Ranges 0 to 9 are folders that each span all of it, each inside the one before, as a backup's long path would be. Range 9 holds 99,990 files of length 1. Each range asks once, from the last to the first, with a gap of 1. A file asks for 4 by 2. A folder wants the largest letters that fit, in one of three wordings: for each f from 32 down to 8, it lists 6f by f, 3f by 2f and 2f by f, which is 75 sizes.
- **Right.** A few seconds at most. NOTES.md promises that for 100,000 different ranges of a disk on this grid, "whether parents or children come first", with no limit on depth or sizes. README.md says about half a second in either order.
- **Seen.** A release build takes 13.7 s, against 0.15 s with parents first. With 20 folders and 99,980 files it takes 27 s. With only the 25 sizes 6f by f, 10 folders take 5 s, 20 take 10 s, and 100 take 49 s. With three sizes, 10 folders take 0.7 s, and 100 take 6 s.

### For the owner to decide
1. **Many captions in one region are slow,** as README.md says. On 3840 by 2160, with one range and a gap of 1, 10,000 requests for 6 by 2 take 8 s, and 30,000 take 76 s. Asking for more than fit is no cheaper: 20,000 of 60 by 12 take 21 s. Someone who marks every event in one long recording would meet this.
2. **An old place that has left its region isn't kept,** which is NOTES.md's open question. On the ticket's map B, range 0 asks for 4 by 2 with an old place at (1, 6), one column over its edge, and jumps to (0, 3). That seems the safer choice, but it means that old places hardly help on a dense map. After a file grew by a ten-thousandth of the disk, 92 of 952 captions changed on a disk of 1,000 ranges, against 362 without old places. On one of 100,000, it was 61,689 of 67,868, against 65,644.
3. **An importer can't use the package's lemmas in its own proofs.** One that claims that `step_at` undoes `cell_at`, or that `positions_at` has the position given to `cell_of`, fails to release with "no proof was found". Both are proved here, but in modules that it can't import. Its claims that `range_at` gives a valid index, and that two captions don't overlap, were proved. Does NOTES.md's rule 8 mean the lemmas too? README.md now names the gap.

README.md's slowest old places, 100,000 rows of 2^30 by 1 in random order, took 70 s. No real map is likely to have those.

### What was tried
All but the demo went through a program that imports the package, and isn't committed.
- 20,000 random layouts on small and thin grids, against a separate cell-by-cell model in Python: the path, regions, outlines, labels, small ranges, every lookup, and captions with and without old places. They had sequences at both ends of the Ints, empty ranges, edges on and beside cells' middles, and the largest sizes, gaps and old places. All agreed.
- Every stretch of every grid up to 100 by 100, for compactness. The worst is 2.75 times as long as it has to be.
- A million ranges, shuffled (1.2 s on 3840 by 2160, and 17 s on the largest grid), in aligned blocks, and all tied or nested 500,000 deep.
- 100,000 captions on five shapes of disk, with five kinds of size list, in both orders. The slowest took 3.7 s. Asking again from the places given changed no answer on the one disk where that was tried.
- The demo, from 1 by 1 to the largest grid, and with bad arguments.

## 2027-01-09, second review, at 39a1871
No new bug was found. The code hasn't changed since the first review, so its bug and its questions still stand.

### For the owner to decide
1. **An importer can't pass the package's types on to Python, Rust, Go, Swift or Kotlin.** Take a library that imports `Span` and has `export fn size_of(span: Span) -> Int { span.size() }`. `stet release --lib python` fails with "`span` has Span, which isn't pub, or is in a private module", and an alias of its own doesn't help. Exports with the package's types do release for C, JavaScript and Wasm, and one that uses only Ints releases for Python. A tiny package whose type is a `pub` alias, as Stet's guide advises, fails the same way, so the limit may be Stet's. Does NOTES.md's rule 8 cover such a library?
2. **Very deep folders make captions slow even if parents come first.** The grid is 3840 by 2160, and the sequence is 0 to 100. Each position has a chain of 1,000 ranges, each inside the one before, and each range asks once for 4 by 2, with a gap of 1. That takes 11 s. 50 chains of 2,000 take 20 s, and 10 of 10,000 were stopped after 100 s, while 1,000 chains of 100 take 1 s. No real disk is likely to be that deep throughout, so this isn't counted as a bug. But NOTES.md's promise of a few seconds has no limit on depth.
3. **A published release doesn't spare its importers the proofs.** `stet publish` passes, but reports `malformed-claim` at eight lines in curve.stet, label.stet, mask.stet and room.stet, which use src/proofs/. It says that importers will have to prove the claims that they rely on. README.md warns of that wait, and it was 38 s for a program with nine claims. It also notes that there's no LICENSE, so users get no license.

### What was tried
All but the demo and the package's own tests went through importers that aren't committed.
- **Other kinds of importer.** A web page released, and so did a program under `must not panic` that uses the path. So did one that claims that the indexes of ranges and sizes are valid, and that no outline is empty. `stet prove deps` passes, though proofs/ isn't copied to an importer.
- **JavaScript and Wasm.** The package's 88 tests pass as both. In their test builds, 100,000 files take 5 s to lay out and 6 s to caption as JavaScript, and 2 s and 4 s as Wasm. No browser was at hand.
- **Changing one argument,** on 20,000 random layouts with grids up to the largest. Moving the sequence to either end of the Ints, changing its units or adding empty ranges changed no region. Reordering the ranges changed no lookup or small range's cell, and turning the grid changed no label's area. In the cells that were sampled, a run of positions was uneven only at a region's edge, and there by half a cell at most.
- **Redrawing** each of those five times, on slightly different grids and with different gaps. Asking again changed no answer, and every caption kept its place when the placed requests were asked in reverse.
- **What README.md calls only tested,** on 267,000 grids up to the largest, most with proportions near those where the splitting changes. The least compact stretch was 2.83 times as long as it has to be, and `rects_of` gave at most 2.3 rectangles for each binary digit. `stet test --for 3m` found nothing.
- **100,000 captions in 136 other ways:** long rows, tall columns and huge boxes among small ones, in random order, with gaps up to 20, and on grids that are 1, 2 or 8 cells broad, or the largest. The slowest took 1.1 s.
- **Memory.** A million ranges take 0.3 GB on 3840 by 2160, and 1.9 GB and 32 s on the largest grid.
- **The demo** at 87 sizes. Each picture is well-formed XML, and by its letters' widths no name overlaps another or leaves the grid.
