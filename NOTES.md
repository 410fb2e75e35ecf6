# Notes

## Open questions about the spec
None.

## Rules that must always hold
1. The path visits every cell exactly once, and always steps to a cell that shares a side.
2. A range's region is in one piece, lies inside its parent's, and shares no cell with a sibling's.
3. No range is lost. It has a region that's within one cell of its true share, or else it's listed with a cell inside the nearest region that encloses it.
4. An outline goes around exactly its region's cells, in one loop that never touches itself.
5. A label rectangle is inside its region, and no larger rectangle is.
6. The mappings agree with each other and with the picture: a position's cell leads back to that position, and is inside every region whose range has that position.
7. Regions are compact, whatever the grid's proportions.
8. A program that imports the package can be released, even if its own claims rest on the package's. That includes the rules that README.md offers to its proofs. It doesn't cover handing the package's types on to other languages, and the release may prove again what it relies on.
9. A caption lies wholly inside its own range's region.
10. No two captions overlap, or come closer than the gap.
11. Every request for a caption is answered, and none is left out while one of its sizes has a free spot.
12. Asking the same layout again, with the same requests and gap, and each placed caption's rectangle as its old place, changes no answer.

## Other rules that a user would notice
- A range is small if it's shorter than one cell's share of the sequence, wherever it lies.
- A label is the largest rectangle by area, and may cover the range's children.
- A child that's listed before its parent, as `du` prints them, is refused with `parent_not_earlier`.
- A region gets the cells whose middles fall inside its range. A cell that goes to no child still belongs to the parent, and one that goes to no range has no owner.
- Cells show even runs of positions, except that a run's edge moves, by up to about half a cell, to keep a region's positions in its own cells.
- A small range's cell is that of its middle position. Several may share it, and it may be in a sibling's region.
- An empty range is accepted, never overlaps anything, and is listed as small. It has the cell of the position where it starts, or of the one before if that's the end of its parent or the sequence. Inside an empty parent, it has the parent's cell.
- An empty sequence is refused, since its cells would have nothing to show.
- Of label rectangles with the same area, the widest wins, then the highest, and then the leftmost.
- The path starts at the top left cell. It ends at the other end of the long side (the top, in a square), unless that side is odd and the short one is even. Then it ends elsewhere on the border.
- An outline starts at the left end of its top edge, has a point only where it turns, and doesn't repeat its first point.
- Requests for captions are settled in the order given, and a placed caption never moves to make room for a later one. An old place holds no room before its request's turn. So adding requests at the end changes no earlier answer.
- A spot is a rectangle of the size asked for, never turned or scaled, wholly inside the range's region. It may reach outside the label, and lie over the range's children.
- A spot is free if at least the gap's number of whole columns, or of whole rows, lies between it and each caption placed so far. No gap is kept from a region's edge or the grid's.
- A request may carry an old place, which is the rectangle that its caption had last time. It keeps that place if it's a free spot of one of its sizes, even if an earlier size would fit or a spot is nearer to the label's center. The answer is an ordinary placed caption, with the first size that matches.
- Any other request, such as one whose old place isn't wholly inside its region, is settled as if it had no old place. It takes the first of its sizes that has a free spot. Of those spots, it takes the one whose center is nearest to the center of the region's label, by exact distance in a straight line. Ties go to the highest, and then the leftmost.
- A request that isn't placed takes no room. Its answer is `no_region` for a small range, `too_large` if none of its sizes has a spot, and otherwise `crowded_out`.
- A negative gap fails the whole call. Otherwise the first request that has an index that isn't a range's, no sizes, or a side below 1 does, even if its range is small. If it has several faults, the index is named before a size, and an earlier size before a later one. Sizes and gaps have no upper limit, and an old place is never bad input, whatever its numbers.
- Placing captions works on every grid, in time that doesn't depend on counting cells. A caller who asks for none pays nothing.
- On 3840 by 2160, requests for 100,000 ranges of an ordinary disk take about half a second at most, whether parents or children come first, and with or without old places.
- On that grid, each of these takes a few seconds at most, in any order: 100,000 ranges that are nested to any depth and all ask for one size; a hundred nested folders that list the same 75 sizes, around 100,000 files; and 30,000 requests that each list up to three of twenty sizes, even if they're all for one range or don't all fit. So does keeping 100,000 old places that are long rows or columns of about one length, on any grid. No time is promised for the kinds of input that README.md lists as slow.
