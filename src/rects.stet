// The package's words for rectangles, and its arithmetic on them. The code is for rectangles whose
// sides are about as long as a grid's at most, and so are too short to overflow.

import ./geometry { Cell, Rect }

// The largest side for which a grid's cells can still be counted in an Int, with room to double.
pub const max_side = (1 << 31) - 1

pub fn is_in_largest_grid(rect: Rect) -> Bool {
  1 <= rect.width <= max_side
    and 0 <= rect.x <= max_side - rect.width
    and 1 <= rect.height <= max_side
    and 0 <= rect.y <= max_side - rect.height
}

// Whether a rectangle has any cells, and all of them are in a grid.
pub spec fn is_in_grid(grid: Rect, rect: Rect) -> Bool {
  rect.width >= 1 and rect.height >= 1 and encloses(grid, rect)
}

// Claims use this, and code uses `overlap`. It's exact for any rectangle at all, where `overlap`
// can overflow. They also stay apart so that a slip in the code can't change what's claimed of it.
pub spec fn share_cells(a: Rect, b: Rect) -> Bool {
  a.x < b.x + b.width and b.x < a.x + a.width and a.y < b.y + b.height and b.y < a.y + a.height
}

pub spec fn encloses(outer: Rect, inner: Rect) -> Bool {
  outer.x <= inner.x
    and inner.x + inner.width <= outer.x + outer.width
    and outer.y <= inner.y
    and inner.y + inner.height <= outer.y + outer.height
}

pub spec fn times_covered(rects: [Rect], cell: Cell) -> Int {
  rects.count(
    rect => rect.x <= cell.x < rect.x + rect.width and rect.y <= cell.y < rect.y + rect.height
  )
}

pub fn overlap(a: Rect, b: Rect) -> Bool {
  claim result == share_cells(a, b)

  a.x < b.x + b.width and b.x < a.x + a.width and a.y < b.y + b.height and b.y < a.y + a.height
}

// The smallest rectangle that has both.
pub fn enclosing(a: Rect, b: Rect) -> Rect {
  (x, y) = (min(a.x, b.x), min(a.y, b.y))
  (right, bottom) = (max(a.x + a.width, b.x + b.width), max(a.y + a.height, b.y + b.height))
  Rect { x, y, width: right - x, height: bottom - y }
}

// The cells that two overlapping rectangles share.
pub fn intersection(a: Rect, b: Rect) -> Rect {
  (x, y) = (max(a.x, b.x), max(a.y, b.y))
  (right, bottom) = (min(a.x + a.width, b.x + b.width), min(a.y + a.height, b.y + b.height))
  Rect { x, y, width: right - x, height: bottom - y }
}
