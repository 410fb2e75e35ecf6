// Slow, obvious versions that work cell by cell, for the tests to compare with.

import ./curve { Curve }
import ./geometry { Cell, Point, Rect, Span }

pub fn cells_of(curve: Curve, steps: Span) -> List<Cell> {
  List.filled_by(steps.size(), i => curve.cell_at(steps.start + i) else panic("a step has no cell"))
}

// Every side that has one of the cells on its right and none on its left, as the points at its
// ends.
fn border_sides(cells: [Cell]) -> Set<(Point, Point)> {
  inside = Set.of(cells)
  var sides = Set<(Point, Point)>()
  for Cell { x, y } in cells {
    (top_left, top_right) = (Point { x, y }, Point { x: x + 1, y })
    (bottom_left, bottom_right) = (Point { x, y: y + 1 }, Point { x: x + 1, y: y + 1 })
    if not inside.has(Cell { x, y: y - 1 }) { sides.add((top_left, top_right)) }
    if not inside.has(Cell { x: x + 1, y }) { sides.add((top_right, bottom_right)) }
    if not inside.has(Cell { x, y: y + 1 }) { sides.add((bottom_right, bottom_left)) }
    if not inside.has(Cell { x: x - 1, y }) { sides.add((bottom_left, top_left)) }
  }

  sides
}

// Whether an outline goes clockwise along the whole border of the cells, from its top left, turns
// at each of its points, and never comes to a point twice.
pub fn is_outline_of(outline: [Point], cells: [Cell]) -> Bool {
  var sides = Set<(Point, Point)>(), passed = Set<Point>()
  for i, from in outline {
    (to, after) = (outline[(i + 1) % outline.size], outline[(i + 2) % outline.size])
    if (from.x == to.x) == (from.y == to.y) or (from.x == to.x) == (to.x == after.x) {
      return false
    }

    var at = from
    while at != to {
      if passed.has(at) { return false }
      passed.add(at)
      next = Point { x: at.x + (to.x - at.x).sign(), y: at.y + (to.y - at.y).sign() }
      sides.add((at, next))
      at = next
    }
  }

  sides == border_sides(cells) and outline.first() == outline.min_by(point => (point.y, point.x))
}

// Tries every rectangle that fits in the cells. Of the largest, it takes the widest, then the
// highest, and then the leftmost.
pub fn best_label(cells: [Cell]) -> Rect? {
  inside = Set.of(cells)
  var fitting = List<Rect>()
  for Cell { x, y } in cells {
    var height = 1, room = cells.size
    while room > 0 {
      var width = 0
      while width < room and inside.has(Cell { x: x + width, y: y + height - 1 }) { width += 1 }
      fitting.push(Rect { x, y, width, height })
      room = width
      height += 1
    }
  }

  fitting.min_by(rect => (-rect.width * rect.height, -rect.width, rect.y, rect.x))
}
