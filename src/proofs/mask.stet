// Why a mask has just the cells of its rectangles.

part of mask

spec fn patch(filled: [Bool], columns: Int, column: Int, row: Int) -> Bool {
  filled.get(row * columns + column) == true
}

spec fn is_on_lines(rect: Rect, xs: [Int], ys: [Int]) -> Bool {
  is_in_largest_grid(rect)
    and xs.has(rect.x)
    and xs.has(rect.x + rect.width)
    and ys.has(rect.y)
    and ys.has(rect.y + rect.height)
}

// A patch is filled if one of the rectangles has its top left cell.
spec fn shows(filled: [Bool], xs: [Int], ys: [Int], rects: [Rect]) -> Bool {
  every row in 0..ys.size - 1 {
    every column in 0..xs.size - 1 {
      patch(filled, xs.size - 1, column, row)
        == any rect in rects { rect.has(Cell { x: xs[column], y: ys[row] }) }
    }
  }
}

proof fn top_row_is_used(filled: [Bool], xs: [Int], ys: [Int], rects: [Rect]) {
  require are_lines(xs) and are_lines(ys) and every rect in rects { is_on_lines(rect, xs, ys) }
  require shows(filled, xs, ys, rects) and filled.size == (xs.size - 1) * (ys.size - 1)
  require any rect in rects { ys[0] == rect.y or ys[0] == rect.y + rect.height }
  claim any column in 0..xs.size - 1 { filled[column] }
}

proof fn lines_are_few(lines: [Int]) {
  require are_lines(lines)
  claim lines.size <= max_side + 1

  pigeonhole_in_range(lines, line => line, 0, max_side + 1)
}

// No rectangle has a side inside a patch, so one that has any of a patch has all of it.
proof fn patches_are_whole(mask: Mask, rects: [Rect], cell: Cell) {
  require shows(mask.filled, mask.xs, mask.ys, rects)
    and every rect in rects { is_on_lines(rect, mask.xs, mask.ys) }
  claim mask.has(cell.x, cell.y) == any rect in rects { rect.has(cell) }

  (column, row) = (band_of(mask.xs, cell.x), band_of(mask.ys, cell.y))
  if 0 <= column < mask.xs.size - 1 and 0 <= row < mask.ys.size - 1 {
    // A rectangle has all of a patch or none of it.
    prove every rect in rects {
      rect.has(cell) == rect.has(Cell { x: mask.xs[column], y: mask.ys[row] })
    }
  }
}
