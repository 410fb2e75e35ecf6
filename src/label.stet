// Finds the place for a region's label.

import ./geometry { Rect }
import ./mask { Mask }

// A rectangle that stands on the current row's bottom line, and may still grow to the right.
data Open { left: Int, height: Int }

// Returns the rectangle of greatest area inside the shape.
//
// That one can't grow in any direction, so it's enough to try those that can't. For each row, the
// filled patches above its bottom line form a histogram, and a rectangle ends where that drops.
pub fn largest_rect(mask: Mask) -> Rect {
  var best = Rect { x: 0, y: 0, width: 0, height: 0 }
  var open = List<Open>()  // Each is taller than the one before.

  // The extra column stays empty, and so ends all that are open.
  var heights = List.filled(mask.columns() + 1, 0)
  for row in 0..mask.rows() {
    (top, bottom) = (mask.ys[row], mask.ys[row + 1])
    for column, x in mask.xs {
      height = if mask.is_filled(column, row) { heights[column] + bottom - top } else { 0 }
      heights[column] = height

      var left = x
      while open.last() is some(tallest) and tallest.height >= height {
        decreases open.size

        rect = Rect {
          x: tallest.left,
          y: bottom - tallest.height,
          width: x - tallest.left,
          height: tallest.height,
        }

        if is_better_label(rect, best) { best = rect }
        left = tallest.left
        _ = open.pop()
      }

      if height > 0 { open.push(Open { left, height }) }
    }
  }

  best
}

// Text runs across, so a tie goes to the wider one, and then to the first in reading order.
fn is_better_label(a: Rect, b: Rect) -> Bool {
  (a.area(), a.width, b.y, b.x) > (b.area(), b.width, a.y, a.x)
}
