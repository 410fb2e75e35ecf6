# Notes

## Open questions about the spec
- **When is a range "too small for a cell"?** Taken to mean that it's shorter than one cell's share of the sequence. So it depends on the range's size alone, and a one-byte file is never drawn as a whole cell by luck.
- **What makes a label rectangle "largest"?** Taken to mean its area. It may cover the range's children, since they're inside its region.

## Rules that must always hold
1. The path visits every cell exactly once, and always steps to a cell that shares a side.
2. A range's region is in one piece, lies inside its parent's, and shares no cell with a sibling's.
3. No range is lost. It has a region that's within one cell of its true share, or else it's listed with a cell inside the nearest region that encloses it.
4. An outline goes around exactly its region's cells, in one loop that never touches itself.
5. A label rectangle is inside its region, and no larger rectangle is.
6. The mappings agree with each other and with the picture: a position's cell leads back to that position, and is inside every region whose range has that position.
7. Regions are compact, whatever the grid's proportions.
