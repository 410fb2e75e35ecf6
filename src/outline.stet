// Traces the edge of a region.

import ./geometry { Point }
import ./mask { Mask }

// A way to walk along the mask's lines. From the crossing (column, row), the patch that's ahead and
// to the walker's right is (column + right_x, row + right_y).
table Direction | dx: Int | dy: Int | right_x: Int | right_y: Int | left: Direction
    | right: Direction {
  east  | 1  | 0  | 0  | 0  | :north | :south
  south | 0  | 1  | -1 | 0  | :east  | :west
  west  | -1 | 0  | -1 | -1 | :south | :north
  north | 0  | -1 | 0  | -1 | :west  | :east
}

// Returns the shape's corners clockwise, from the left end of its top edge. The shape has to be in
// one piece with no holes, as every stretch of the path is.
pub fn trace_outline(mask: Mask) -> List<Point> {
  first_column = mask.first_filled_column()
  var corners: List<Point> = [Point { x: mask.xs[first_column], y: mask.ys[0] }]
  var column = first_column + 1, row = 0, direction = Direction.east
  while (column, row) != (first_column, 0) {
    next = next_direction(mask, column, row, direction)
    if next != direction { corners.push(Point { x: mask.xs[column], y: mask.ys[row] }) }
    direction = next
    column += direction.dx
    row += direction.dy
  }

  corners
}

// Keeps the shape on the walker's right, and the outside on the left.
fn next_direction(mask: Mask, column: Int, row: Int, direction: Direction) -> Direction {
  if not is_filled_on_right(mask, column, row, direction) { return direction.right }
  if is_filled_on_right(mask, column, row, direction.left) { direction.left } else { direction }
}

fn is_filled_on_right(mask: Mask, column: Int, row: Int, direction: Direction) -> Bool {
  mask.is_filled(column + direction.right_x, row + direction.right_y)
}
