// A shape that's made of rectangles, on a coarse grid that has lines only where they have sides.
// A region of a billion cells is a few dozen rectangles, so its mask is small too.

part proofs/mask

import ./geometry { Cell, Rect }
import ./rects { is_in_largest_grid, max_side }

// Column i is the cells from xs[i] up to xs[i + 1], and row i is those from ys[i] up to ys[i + 1].
pub type Mask { pub readonly xs: List<Int>, pub readonly ys: List<Int>, filled: List<Bool> }
  claim are_lines(@xs) and are_lines(@ys)
  claim @filled.size == (@xs.size - 1) * (@ys.size - 1)
  claim any column in 0..@xs.size - 1 { @filled[column] }

pub spec fn are_lines(lines: [Int]) -> Bool {
  lines.size >= 2 and (every line in lines { 0 <= line <= max_side }) and every j in 0..lines.size {
    every i in 0..j { lines[i] < lines[j] }
  }
}

// The column or row that has an x or a y. That's -1 before the first line.
pub spec fn band_of(lines: [Int], at: Int) -> Int {
  claim -1 <= result < lines.size
  claim if are_lines(lines) {
    every i, line in lines { (line <= at) == (i <= result) }
  }

  lines.find_last_where(line => line <= at) else -1
}

// Whether a cell is in the shape.
pub spec fn Mask.has(self, x: Int, y: Int) -> Bool { @is_filled(band_of(@xs, x), band_of(@ys, y)) }

internal fn Mask.new(rects: [Rect]) -> Mask {
  require not rects.is_empty()
  proved require every rect in rects { is_in_largest_grid(rect) }
  claim never panics
  claim every cell: Cell {
    result.has(cell.x, cell.y) == any rect in rects { rect.has(cell) }
  }

  xs = lines_at_sides(rects, :x)
  ys = lines_at_sides(rects, :y)
  proof lines_are_few(xs)
  proof lines_are_few(ys)
  columns = xs.size - 1
  var filled = List.filled(columns * (ys.size - 1), false)
  for rect in rects { fill_in(edit filled, xs, ys, rect) }

  proof top_row_is_used(filled, xs, ys, rects)
  mask = Mask { xs, ys, filled }
  prove every cell: Cell {
    mask.has(cell.x, cell.y) == any rect in rects { rect.has(cell) }
  } by {
    patches_are_whole(mask, rects, cell)
  }

  mask
}

fn fill_in(edit filled: List<Bool>, xs: [Int], ys: [Int], rect: Rect) {
  proved require are_lines(xs) and are_lines(ys) and is_on_lines(rect, xs, ys)
  proved require filled.size == (xs.size - 1) * (ys.size - 1)
  claim never panics
  claim filled.size == old filled.size
  claim every row in 0..ys.size - 1 {
    every column in 0..xs.size - 1 {
      patch(filled, xs.size - 1, column, row)
        == (patch(old filled, xs.size - 1, column, row)
          or rect.has(Cell { x: xs[column], y: ys[row] }))
    }
  }

  columns = xs.size - 1
  (left, right) = (line_index(xs, rect.x), line_index(xs, rect.x + rect.width))
  (top, bottom) = (line_index(ys, rect.y), line_index(ys, rect.y + rect.height))
  for row in top..bottom {
    invariant every r in 0..ys.size - 1 {
      every c in 0..columns {
        patch(filled, columns, c, r)
          == (patch(old filled, columns, c, r) or (top <= r < row and left <= c < right))
      }
    }

    filled[row * columns + left..row * columns + right].fill(true)
  }
}

type Axis = x | y

fn sides_of(rect: Rect, axis: Axis) -> (Int, Int) {
  match axis {
    :x => (rect.x, rect.x + rect.width)
    :y => (rect.y, rect.y + rect.height)
  }
}

fn lines_at_sides(rects: [Rect], axis: Axis) -> List<Int> {
  proved require every rect in rects { is_in_largest_grid(rect) }
  claim never panics
  claim every j in 0..result.size {
    every i in 0..j { result[i] < result[j] }
  }

  claim every rect in rects {
    result.has(sides_of(rect, axis).0) and result.has(sides_of(rect, axis).1)
  }

  claim every line in result {
    any rect in rects {
      line == sides_of(rect, axis).0 or line == sides_of(rect, axis).1
    }
  }

  var lines = List<Int>()
  lines.reserve(2 * rects.size)
  for rect in rects {
    (low, high) = sides_of(rect, axis)
    lines.push(low)
    lines.push(high)
  }

  lines.sort()
  lines.dedup()
  lines
}

fn line_index(lines: [Int], at: Int) -> Int {
  proved require are_lines(lines) and lines.has(at)
  claim 0 <= result < lines.size and lines[result] == at

  lines.partition_point(line => line < at)
}

pub fn Mask.columns(self) -> Int { @xs.size - 1 }

pub fn Mask.rows(self) -> Int { @ys.size - 1 }

// Everything beyond the mask's columns and rows is empty.
pub fn Mask.is_filled(self, column: Int, row: Int) -> Bool {
  claim never panics
  claim if result { 0 <= column < @xs.size - 1 and 0 <= row < @ys.size - 1 }

  0 <= column < @columns() and 0 <= row < @rows() and @filled[row * @columns() + column]
}

// Where the shape begins in the top row.
pub fn Mask.first_filled_column(self) -> Int {
  claim never panics
  claim @is_filled(result, 0) and every column in 0..result { not @is_filled(column, 0) }

  @filled[..@columns()].find(true)
    else panic("the top row is there because a rectangle starts in it")
}
