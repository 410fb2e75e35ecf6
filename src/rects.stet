// Arithmetic on rectangles that are inside a grid, whose sides are too short to overflow.

import ./block { is_in_largest_grid }
import ./geometry { Rect }

pub spec fn share_cells(a: Rect, b: Rect) -> Bool {
  a.x < b.x + b.width and b.x < a.x + a.width and a.y < b.y + b.height and b.y < a.y + a.height
}

pub spec fn encloses(outer: Rect, inner: Rect) -> Bool {
  outer.x <= inner.x
    and inner.x + inner.width <= outer.x + outer.width
    and outer.y <= inner.y
    and inner.y + inner.height <= outer.y + outer.height
}

// Whether a rectangle has a spot's top left cell.
pub spec fn has_corner(corners: Rect, spot: Rect) -> Bool {
  corners.x <= spot.x < corners.x + corners.width
    and corners.y <= spot.y < corners.y + corners.height
}

// Whether two rectangles share a cell.
pub fn overlap(a: Rect, b: Rect) -> Bool {
  a.x < b.x + b.width and b.x < a.x + a.width and a.y < b.y + b.height and b.y < a.y + a.height
}

// The smallest rectangle that has both.
pub fn enclosing(a: Rect, b: Rect) -> Rect {
  (x, y) = (min(a.x, b.x), min(a.y, b.y))
  (right, bottom) = (max(a.x + a.width, b.x + b.width), max(a.y + a.height, b.y + b.height))
  Rect { x, y, width: right - x, height: bottom - y }
}

// The cells that two overlapping rectangles share.
pub fn intersection(a: Rect, b: Rect) -> Rect {
  (x, y) = (max(a.x, b.x), max(a.y, b.y))
  (right, bottom) = (min(a.x + a.width, b.x + b.width), min(a.y + a.height, b.y + b.height))
  Rect { x, y, width: right - x, height: bottom - y }
}

// Cuts what's left of a rectangle, around a hole inside it, into four pieces. Some may be empty.
// The first cuts go across the longer side, so that many holes don't leave long, thin strips.
internal fn pieces_around(whole: Rect, hole: Rect) -> [Rect; 4] {
  proved require is_in_largest_grid(whole) and is_in_largest_grid(hole) and encloses(whole, hole)
  claim never panics
  claim every piece in result {
    piece.width >= 0 and piece.height >= 0 and encloses(whole, piece)
  }

  claim result.sum(piece => piece.width * piece.height)
    == whole.width * whole.height - hole.width * hole.height
  claim every spot: Rect {
    if has_corner(whole, spot) {
      has_corner(hole, spot) or any piece in result { has_corner(piece, spot) }
    }
  }

  (right, bottom) = (hole.x + hole.width, hole.y + hole.height)
  (beside, in_line) = if whole.width >= whole.height { (whole, hole) } else { (hole, whole) }
  [
    Rect { ..beside, x: whole.x, width: hole.x - whole.x },
    Rect { ..beside, x: right, width: whole.x + whole.width - right },
    Rect { ..in_line, y: whole.y, height: hole.y - whole.y },
    Rect { ..in_line, y: bottom, height: whole.y + whole.height - bottom },
  ]
}
