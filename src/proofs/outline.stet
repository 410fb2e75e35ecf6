// Why the walk stays on the border, and comes back to where it began. Only one move can lead to
// any other, so the first to be made twice would have to be the first of all.

part of outline

// A move from one crossing of the mask's lines to the next.
spec data Move { column: Int, row: Int, direction: Direction }

spec fn crossing(mask: Mask, column: Int, row: Int) -> Point {
  require 0 <= column < mask.xs.size and 0 <= row < mask.ys.size

  Point { x: mask.xs[column], y: mask.ys[row] }
}

spec fn Move.is_on_border(self, mask: Mask) -> Bool {
  0 <= @column < mask.xs.size
    and 0 <= @row < mask.ys.size
    and is_filled_on_right(mask, @column, @row, @direction)
    and not is_filled_on_right(mask, @column, @row, @direction.left)
}

spec fn Move.follows(self, mask: Mask, before: Move) -> Bool {
  0 <= @column < mask.xs.size
    and 0 <= @row < mask.ys.size
    and @column == before.column + before.direction.dx
    and @row == before.row + before.direction.dy
    and @direction == next_direction(mask, @column, @row, before.direction)
}

// Each move follows from the one before, and none is made twice.
spec fn is_walk(mask: Mask, moves: [Move]) -> Bool {
  moves.size >= 1
    and (every move in moves { move.is_on_border(mask) })
    and (every i in 1..moves.size { moves[i].follows(mask, moves[i - 1]) })
    and moves.all_distinct(move => move)
}

proof fn the_walk_goes_on(mask: Mask, moves: [Move], move: Move) {
  require is_walk(mask, moves) and move.follows(mask, moves[moves.size - 1]) and move != moves[0]
  claim move.is_on_border(mask) and is_walk(mask, moves + [move])
  claim moves.size < 4 * mask.xs.size * mask.ys.size

  // If this move had been made already, so would the one before it.
  prove every i in 1..moves.size { moves[i] != move } by {
    if moves[i] == move {
      // Two different moves can't lead to the same one.
      only_one_move_leads_to(mask, move, moves[i - 1], moves[moves.size - 1])
    }
  }

  moves_are_few(mask, moves + [move])
}

proof fn only_one_move_leads_to(mask: Mask, move: Move, a: Move, b: Move) {
  require a.is_on_border(mask) and move.follows(mask, a)
  require b.is_on_border(mask) and move.follows(mask, b)
  claim a == b
}

spec fn Move.number(self, columns: Int) -> Int { 4 * (@row * columns + @column) + Int(@direction) }

proof fn moves_are_few(mask: Mask, moves: [Move]) {
  require is_walk(mask, moves)
  claim moves.size <= 4 * mask.xs.size * mask.ys.size

  columns = mask.xs.size
  pigeonhole_in_range(moves, move => move.number(columns), 0, 4 * columns * mask.ys.size)
}

spec fn heads(from: Point, to: Point, direction: Direction) -> Bool {
  match direction {
    :east => from.x < to.x and from.y == to.y
    :south => from.y < to.y and from.x == to.x
    :west => from.x > to.x and from.y == to.y
    :north => from.y > to.y and from.x == to.x
  }
}

// The corners so far lead along the border to the walker, who arrives from the last of them.
spec fn leads_to(mask: Mask, corners: [Point], walker: Point, direction: Direction) -> Bool {
  corners.size >= 1
    and follows_border(mask, corners + [walker])
    and always_turns(corners + [walker])
    and heads(corners[corners.size - 1], walker, direction)
}

// The patches on either side of a move are each full or empty for its whole length.
proof fn a_move_is_an_edge(mask: Mask, move: Move) {
  require move.is_on_border(mask)

  spec (column, row) = (move.column + move.direction.dx, move.row + move.direction.dy)
  claim 0 <= column < mask.xs.size and 0 <= row < mask.ys.size
  claim heads(crossing(mask, move.column, move.row), crossing(mask, column, row), move.direction)
  claim is_edge(mask, crossing(mask, move.column, move.row), crossing(mask, column, row))

  (from, to) = (crossing(mask, move.column, move.row), crossing(mask, column, row))
  prove band_of(mask.xs, from.x) == move.column and band_of(mask.xs, from.x - 1) == move.column - 1
  prove band_of(mask.ys, from.y) == move.row and band_of(mask.ys, from.y - 1) == move.row - 1
}

proof fn a_move_extends_the_outline(
  mask: Mask,
  corners: [Point],
  direction: Direction,
  move: Move,
) {
  require move.is_on_border(mask) and move.direction != direction.left.left
  require leads_to(mask, corners, crossing(mask, move.column, move.row), direction)

  spec (column, row) = (move.column + move.direction.dx, move.row + move.direction.dy)
  spec turn = crossing(mask, move.column, move.row)
  claim 0 <= column < mask.xs.size and 0 <= row < mask.ys.size
  claim leads_to(
    mask,
    if move.direction == direction { corners } else { corners + [turn] },
    crossing(mask, column, row),
    move.direction,
  )

  a_move_is_an_edge(mask, move)
}
