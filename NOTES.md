# Notes

## Open questions about the spec
None.

## Rules that must always hold
1. The path visits every cell exactly once, and always steps to a cell that shares a side.
2. A range's region is in one piece, lies inside its parent's, and shares no cell with a sibling's.
3. No range is lost. It has a region that's within one cell of its true share, or else it's listed with a cell inside the nearest region that encloses it.
4. An outline goes around exactly its region's cells, in one loop that never touches itself.
5. A label rectangle is inside its region, and no larger rectangle is.
6. The mappings agree with each other and with the picture: a position's cell leads back to that position, and is inside every region whose range has that position.
7. Regions are compact, whatever the grid's proportions.
8. A program that imports the package can be released, even if its own claims rest on the package's. That includes the rules that README.md offers to its proofs. It doesn't cover handing the package's types on to other languages, and the release may prove again what it relies on.
9. A caption lies wholly inside its own range's region.
10. No two captions overlap, or come closer than the gap.
11. Every request for a caption is answered, and none is left out while one of its sizes has a free spot.
12. Asking the same layout again, with the same requests and gap, and each placed caption's rectangle as its old place, changes no answer.

## Other rules that a user would notice
- `Layout.new` names a range that doesn't nest before siblings that overlap. Within a request, the index is named before a size, and an earlier size before a later one. A request is checked even if its range is small.
- The edge of the run of positions that a cell shows moves by up to about half a cell, to keep a region's positions in its own cells.
- On 3840 by 2160, captions for 100,000 ranges of an ordinary disk take about half a second at most. The other inputs in README.md's first table of times take a few seconds at most, in any order. That includes folders nested to any depth, 30,000 requests that each list up to three of twenty sizes and may not all fit, and old places that are long rows or columns of about one length, on any grid. No time is promised for the kinds of input that README.md lists as slow.
