# Reviews

## 2027-01-09, at ef4d832
No wrong answer or panic was found. There's one bug, and it's about speed.

### Bug: captions take 14 to 27 s on a deep disk, if children come first and folders have many sizes
- **Input.** The grid is 3840 by 2160, and the sequence is 0 to 99,990. Ranges 0 to 9 are folders that each span all of it, each inside the one before, as a backup's long path would be. Range 9 holds 99,990 files of length 1. Each range asks once, from the last to the first, with a gap of 1. A file asks for 4 by 2. A folder wants the largest letters that fit, in one of three wordings: for each f from 32 down to 8, it lists 6f by f, 3f by 2f and 2f by f, which is 75 sizes.
- **Right.** A few seconds at most. NOTES.md promises that for 100,000 different ranges of a disk on this grid, "whether parents or children come first", with no limit on depth or sizes. README.md says about half a second in either order.
- **Seen.** A release build takes 13.7 s, against 0.15 s with parents first. With 20 folders and 99,980 files it takes 27 s. With only the 25 sizes 6f by f, 10 folders take 5 s, 20 take 10 s, and 100 take 49 s. With three sizes, 10 folders take 0.7 s, and 100 take 6 s.

### For the owner to decide
1. **Many captions in one region are slow,** as README.md says. On 3840 by 2160, with one range and a gap of 1, 10,000 requests for 6 by 2 take 8 s, and 30,000 take 76 s. Asking for more than fit is no cheaper: 20,000 of 60 by 12 take 21 s. Someone who marks every event in one long recording would meet this.
2. **An old place that has left its region isn't kept,** which is NOTES.md's open question. On the ticket's map B, range 0 asks for 4 by 2 with an old place at (1, 6), one column over its edge, and jumps to (0, 3). That seems the safer choice, but it means that old places hardly help on a dense map. After a file grew by a ten-thousandth of the disk, 92 of 952 captions changed on a disk of 1,000 ranges, against 362 without old places. On one of 100,000, it was 61,689 of 67,868, against 65,644.
3. **An importer can't use the package's lemmas in its own proofs.** One that claims that `step_at` undoes `cell_at`, or that `positions_at` has the position given to `cell_of`, fails to release with "no proof was found". Both are proved here, but in modules that it can't import. Its claims that `range_at` gives a valid index, and that two captions don't overlap, were proved. Does NOTES.md's rule 8 mean the lemmas too? README.md now names the gap.

README.md's slowest old places, 100,000 rows of 2^30 by 1 in random order, took 70 s. No real map is likely to have those.

### What was tried
All but the demo went through a program that imports the package, and isn't committed.
- 20,000 random layouts on small and thin grids, against a separate cell-by-cell model in Python: the path, regions, outlines, labels, small ranges, every lookup, and captions with and without old places. They had sequences at both ends of the Ints, empty ranges, edges on and beside cells' middles, and the largest sizes, gaps and old places. All agreed.
- Every stretch of every grid up to 100 by 100, for compactness. The worst is 2.75 times as long as it has to be.
- A million ranges, shuffled (1.2 s on 3840 by 2160, and 17 s on the largest grid), in aligned blocks, and all tied or nested 500,000 deep.
- 100,000 captions on five shapes of disk, with five kinds of size list, in both orders. The slowest took 3.7 s. Asking again from the places given changed no answer on the one disk where that was tried.
- The demo, from 1 by 1 to the largest grid, and with bad arguments.
