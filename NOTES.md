# Notes

## Open questions about the spec
- **When is a range "too small for a cell"?** Taken to mean that it's shorter than one cell's share of the sequence. So it depends on the range's size alone, and a one-byte file is never drawn as a whole cell by luck.
- **What makes a label rectangle "largest"?** Taken to mean its area. It may cover the range's children, since they're inside its region.
- **May a child be listed before its parent?** Taken to mean no, so that regions in the caller's order can be drawn in turn. A list that has folders after their files, as `du` prints them, is refused with `parent_not_earlier` and has to be reordered first.

## Rules that must always hold
1. The path visits every cell exactly once, and always steps to a cell that shares a side.
2. A range's region is in one piece, lies inside its parent's, and shares no cell with a sibling's.
3. No range is lost. It has a region that's within one cell of its true share, or else it's listed with a cell inside the nearest region that encloses it.
4. An outline goes around exactly its region's cells, in one loop that never touches itself.
5. A label rectangle is inside its region, and no larger rectangle is.
6. The mappings agree with each other and with the picture: a position's cell leads back to that position, and is inside every region whose range has that position.
7. Regions are compact, whatever the grid's proportions.
8. A program that imports the package can be released, even if its own claims rest on the package's.

## Other rules that a user would notice
- A region gets the cells whose middles fall inside its range. A cell that goes to no child still belongs to the parent, and one that goes to no range has no owner.
- Cells show even runs of positions, except that a run's edge moves, by up to about half a cell, to keep a region's positions in its own cells.
- A small range's cell is that of its middle position. Several may share it, and it may be in a sibling's region.
- An empty range is accepted, never overlaps anything, and is listed as small. It has the cell of the position where it starts, or of the one before if that's the end of its parent or the sequence. Inside an empty parent, it has the parent's cell.
- An empty sequence is refused, since its cells would have nothing to show.
- Of label rectangles with the same area, the widest wins, then the highest, and then the leftmost.
- The path starts at the top left cell. It ends at the other end of the long side (the top, in a square), unless that side is odd and the short one is even. Then it ends elsewhere on the border.
- An outline starts at the left end of its top edge, has a point only where it turns, and doesn't repeat its first point.
