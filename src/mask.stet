// A shape that's made of rectangles, on a coarse grid that has lines only where they have sides.
// A region of a billion cells is a few dozen rectangles, so its mask is small too.

import ./geometry { Rect }

// Column i is the cells from xs[i] up to xs[i + 1], and row i is those from ys[i] up to ys[i + 1].
pub type Mask { pub readonly xs: List<Int>, pub readonly ys: List<Int>, filled: List<Bool> }

pub fn Mask.new(rects: [Rect]) -> Mask {
  require not rects.is_empty()

  xs = lines_at_sides(rects, rect => (rect.x, rect.x + rect.width))
  ys = lines_at_sides(rects, rect => (rect.y, rect.y + rect.height))
  columns = xs.size - 1
  var filled = List.filled(columns * (ys.size - 1), false)
  for rect in rects {
    (left, right) = (line_index(xs, rect.x), line_index(xs, rect.x + rect.width))
    for row in line_index(ys, rect.y)..line_index(ys, rect.y + rect.height) {
      filled[row * columns + left..row * columns + right].fill(true)
    }
  }

  Mask { xs, ys, filled }
}

fn lines_at_sides(rects: [Rect], sides_of: fn(Rect) -> (Int, Int)) -> List<Int> {
  var lines = List<Int>()
  lines.reserve(2 * rects.size)
  for rect in rects {
    (low, high) = sides_of(rect)
    lines.push(low)
    lines.push(high)
  }

  lines.sort()
  lines.dedup()
  lines
}

fn line_index(lines: [Int], at: Int) -> Int { lines.partition_point(line => line < at) }

pub fn Mask.columns(self) -> Int { @xs.size - 1 }

pub fn Mask.rows(self) -> Int { @ys.size - 1 }

// Everything beyond the mask's columns and rows is empty.
pub fn Mask.is_filled(self, column: Int, row: Int) -> Bool {
  0 <= column < @columns() and 0 <= row < @rows() and @filled[row * @columns() + column]
}

// Where the shape begins in the top row.
pub fn Mask.first_filled_column(self) -> Int {
  @filled[..@columns()].find(true)
    else panic("the top row is there because a rectangle starts in it")
}
