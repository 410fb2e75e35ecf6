// Traces the edge of a region.

part proofs/outline

import ./geometry { Point }
import ./mask { Mask, band_of }

// A way to walk along the mask's lines. From the crossing (column, row), the patch that's ahead and
// to the walker's right is (column + right_x, row + right_y).
table Direction | dx: Int | dy: Int | right_x: Int | right_y: Int | left: Direction
    | right: Direction {
  east  | 1  | 0  | 0  | 0  | :north | :south
  south | 0  | 1  | -1 | 0  | :east  | :west
  west  | -1 | 0  | -1 | -1 | :south | :north
  north | 0  | -1 | 0  | -1 | :west  | :east
}

// Whether a line runs along the shape's border, with the shape on its right all the way.
pub spec fn is_edge(mask: Mask, from: Point, to: Point) -> Bool {
  Point { x, y } = from
  (x == to.x) != (y == to.y)
    and (every at in x..to.x { mask.has(at, y) and not mask.has(at, y - 1) })
    and (every at in y..to.y { mask.has(x - 1, at) and not mask.has(x, at) })
    and (every at in to.x..x { mask.has(at, y - 1) and not mask.has(at, y) })
    and every at in to.y..y { mask.has(x, at) and not mask.has(x - 1, at) }
}

pub spec fn follows_border(mask: Mask, points: [Point]) -> Bool {
  every i in 1..points.size { is_edge(mask, points[i - 1], points[i]) }
}

// Whether the lines between some points run across and up or down by turns.
pub spec fn always_turns(points: [Point]) -> Bool {
  every i in 2..points.size {
    (points[i - 2].x == points[i - 1].x) != (points[i - 1].x == points[i].x)
  }
}

// Whether a point is the left end of the shape's top edge.
pub spec fn is_top_left(mask: Mask, point: Point) -> Bool {
  mask.has(point.x, point.y)
    and point.y == mask.ys[0]
    and every x in 0..point.x { not mask.has(x, point.y) }
}

// Returns the shape's corners clockwise, from the left end of its top edge. The shape has to be in
// one piece with no holes, as every stretch of the path is.
pub fn trace_outline(mask: Mask) -> List<Point> {
  claim never panics
  claim terminates
  claim result.size >= 1 and is_top_left(mask, result[0]) and not result[1..].has(result[0])
  claim follows_border(mask, result + [result[0]]) and always_turns(result + [result[0]])

  first_column = mask.first_filled_column()
  var corners: List<Point> = [Point { x: mask.xs[first_column], y: mask.ys[0] }]
  var column = first_column + 1, row = 0, direction = Direction.east
  spec var moves = [Move { column: first_column, row: 0, direction: :east }][..]
  while (column, row) != (first_column, 0) {
    invariant is_walk(mask, moves)
      and moves[0] == Move { column: first_column, row: 0, direction: :east }

    // The walk stays on the mask's lines.
    invariant 0 <= column < mask.xs.size and 0 <= row < mask.ys.size

    // It only comes back to its first corner at the end.
    invariant corners.size >= 1
      and corners[0] == crossing(mask, first_column, 0)
      and not corners[1..].has(corners[0])

    // What's been traced so far runs along the border, and turns at each corner.
    invariant leads_to(mask, corners, crossing(mask, column, row), direction)
    decreases 4 * mask.xs.size * mask.ys.size - moves.size

    next = next_direction(mask, column, row, direction)
    spec move = Move { column, row, direction: next }
    proof the_walk_goes_on(mask, moves, move)
    proof a_move_extends_the_outline(mask, corners, direction, move)
    spec moves = moves + [move]

    if next != direction { corners.push(Point { x: mask.xs[column], y: mask.ys[row] }) }
    direction = next
    column += direction.dx
    row += direction.dy
  }

  corners
}

// Keeps the shape on the walker's right, and the outside on the left.
fn next_direction(mask: Mask, column: Int, row: Int, direction: Direction) -> Direction {
  if not is_filled_on_right(mask, column, row, direction) { return direction.right }
  if is_filled_on_right(mask, column, row, direction.left) { direction.left } else { direction }
}

fn is_filled_on_right(mask: Mask, column: Int, row: Int, direction: Direction) -> Bool {
  mask.is_filled(column + direction.right_x, row + direction.right_y)
}
