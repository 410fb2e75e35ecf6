// Arithmetic on rectangles that are inside a grid, whose sides are too short to overflow.

import ./geometry { Rect }

// Whether two rectangles share a cell.
pub fn overlap(a: Rect, b: Rect) -> Bool {
  a.x < b.x + b.width and b.x < a.x + a.width and a.y < b.y + b.height and b.y < a.y + a.height
}

// The smallest rectangle that has both.
pub fn enclosing(a: Rect, b: Rect) -> Rect {
  (x, y) = (min(a.x, b.x), min(a.y, b.y))
  (right, bottom) = (max(a.x + a.width, b.x + b.width), max(a.y + a.height, b.y + b.height))
  Rect { x, y, width: right - x, height: bottom - y }
}
