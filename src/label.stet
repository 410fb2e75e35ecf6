// Finds the place for a region's label.

part proofs/label

import ./geometry { Rect }
import ./mask { Mask, band_of }
import ./rects { max_side }

// A rectangle that stands on the current row's bottom line, and may still grow to the right.
data Open { left: Int, height: Int }

// Whether a rectangle has any cells, and all of them are in the shape.
pub spec fn fits(mask: Mask, rect: Rect) -> Bool {
  rect.width >= 1
    and rect.height >= 1
    and is_full(mask, rect.x, rect.x + rect.width, rect.y, rect.y + rect.height)
}

spec fn is_full(mask: Mask, left: Int, right: Int, top: Int, bottom: Int) -> Bool {
  every x in left..right {
    every y in top..bottom { mask.has(x, y) }
  }
}

// Whether `a` is larger than `b`. Of two equal areas, the wider wins, then the higher, and then the
// one further left.
pub spec fn beats(a: Rect, b: Rect) -> Bool {
  if a.width * a.height != b.width * b.height { return a.width * a.height > b.width * b.height }
  if a.width != b.width { return a.width > b.width }
  if a.y != b.y { a.y < b.y } else { a.x < b.x }
}

// Returns the rectangle of greatest area inside the shape.
//
// That one can't grow in any direction, so it's enough to try those that can't. For each row, the
// filled patches above its bottom line form a histogram, and a rectangle ends where that drops.
pub fn largest_rect(mask: Mask) -> Rect {
  claim never panics
  claim terminates
  claim fits(mask, result)
  claim every other: Rect {
    if fits(mask, other) { not beats(other, result) }
  }

  proof nothing_fits_outside(mask)
  var best = Rect { x: 0, y: 0, width: 0, height: 0 }
  var open = List<Open>()  // Each is taller than the one before.

  // The extra column stays empty, and so ends all that are open.
  var heights = List.filled(mask.columns() + 1, 0)
  for row in 0..mask.rows() {
    invariant open.is_empty() and is_best_above(mask, best, mask.ys[row])

    // Each height is how far its column is filled, going up from the top of this row.
    invariant every column, height in heights { is_height(mask, column, mask.ys[row], height) }

    (top, bottom) = (mask.ys[row], mask.ys[row + 1])
    for column, x in mask.xs {
      invariant is_swept(mask, row, column, open, best)

      // The columns that are done reach this row's bottom, and the rest its top.
      invariant every i, height in heights {
        is_height(mask, i, if i < column { bottom } else { top }, height)
      }

      proof a_column_grows_or_ends(mask, column, row, heights[column])
      height = if mask.is_filled(column, row) { heights[column] + bottom - top } else { 0 }
      heights[column] = height

      spec (was_open, was_best) = (open, best)
      left = close_down_to(height, x, bottom, edit open, edit best)
      proof sweep_one_column(mask, row, column, height, was_open, was_best, open.size, left, best)
      if height > 0 { open.push(Open { left, height }) }
    }
  }

  proof the_last_row_settles_it(mask, best)
  best
}

// Ends the open rectangles that are at least `height` tall, at the line `x`, and keeps the best.
// Returns where the widest of them began, since one of that height can go on from there.
fn close_down_to(height: Int, x: Int, bottom: Int, edit open: List<Open>, edit best: Rect) -> Int {
  proved require are_stacked(open, x, bottom) and is_in_range(best)
  claim never panics
  claim terminates
  claim open.size <= old open.size and open == (old open)[..open.size]
  claim every kept in open { kept.height < height }
  claim are_closed(old open, open.size, height, x, bottom, old best, result, best)

  var left = x
  while open.last() is some(tallest) and tallest.height >= height {
    decreases open.size

    rect = tallest.ended_at(x, bottom)
    if is_better_label(rect, best) { best = rect }
    left = tallest.left
    _ = open.pop()
  }

  left
}

fn Open.ended_at(self, x: Int, bottom: Int) -> Rect {
  Rect { x: @left, y: bottom - @height, width: x - @left, height: @height }
}

// Text runs across, so a tie goes to the wider one, and then to the first in reading order.
fn is_better_label(a: Rect, b: Rect) -> Bool {
  proved require is_in_range(a) and is_in_range(b)
  claim never panics
  claim result == beats(a, b)

  (a.area(), a.width, b.y, b.x) > (b.area(), b.width, a.y, a.x)
}
