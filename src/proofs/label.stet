// Why the sweep finds the best rectangle. Each one that fits is inside an open rectangle from when
// the sweep reaches its bottom left cell until it has passed its right side. That open one is then
// compared with the best so far.

part of label

spec fn is_in_range(rect: Rect) -> Bool {
  0 <= rect.width <= max_side and 0 <= rect.height <= max_side
}

// Whether a column is filled for just this height above the line `bottom`.
spec fn is_height(mask: Mask, column: Int, bottom: Int, height: Int) -> Bool {
  0 <= height <= bottom
    and (every y in bottom - height..bottom { mask.is_filled(column, band_of(mask.ys, y)) })
    and not mask.is_filled(column, band_of(mask.ys, bottom - height - 1))
}

proof fn a_column_grows_or_ends(mask: Mask, column: Int, row: Int, height: Int) {
  require 0 <= row < mask.ys.size - 1 and is_height(mask, column, mask.ys[row], height)

  spec (top, bottom) = (mask.ys[row], mask.ys[row + 1])
  claim is_height(
    mask,
    column,
    bottom,
    if mask.is_filled(column, row) { height + bottom - top } else { 0 },
  )
}

// The best is a real answer unless it's still empty, and no rectangle above the line beats it.
spec fn is_best_above(mask: Mask, best: Rect, line: Int) -> Bool {
  is_in_range(best) and (best.width == 0 or fits(mask, best)) and every other: Rect {
    if fits(mask, other) and other.y + other.height <= line { not beats(other, best) }
  }
}

// Each open rectangle is taller than the one before, and starts no further left.
spec fn are_stacked(open: [Open], x: Int, bottom: Int) -> Bool {
  0 <= x <= max_side
    and 0 <= bottom <= max_side
    and (every each in open { 0 <= each.left < x and 1 <= each.height <= bottom })
    and every j in 0..open.size {
      every i in 0..j {
        open[i].left <= open[j].left and open[i].height < open[j].height
      }
    }
}

// The rectangles from index `kept` on have been ended at `x`, and compared with the best.
spec fn are_closed(
  open: [Open],
  kept: Int,
  height: Int,
  x: Int,
  bottom: Int,
  was_best: Rect,
  left: Int,
  best: Rect,
) -> Bool {
  0 <= kept <= open.size
    and left == (if kept == open.size { x } else { open[kept].left })
    and (every i in kept..open.size {
      open[i].height >= height and not beats(open[i].ended_at(x, bottom), best)
    })
    and not beats(was_best, best)
    and (best == was_best or any i in kept..open.size { best == open[i].ended_at(x, bottom) })
}

spec fn is_followed(open: [Open], bottom: Int, rect: Rect) -> Bool {
  any each in open { each.left <= rect.x and bottom - each.height <= rect.y }
}

// What's true when the sweep has passed some of a row's columns.
spec fn is_swept(mask: Mask, row: Int, columns: Int, open: [Open], best: Rect) -> Bool {
  require 0 <= row < mask.ys.size - 1 and 0 <= columns <= mask.xs.size

  x = mask.xs[min(columns, mask.xs.size - 1)]
  bottom = mask.ys[row + 1]
  is_best_above(mask, best, mask.ys[row])
    and are_stacked(open, x, bottom)
    and (columns < mask.xs.size or open.is_empty())
    and (every each in open { is_full(mask, each.left, x, bottom - each.height, bottom) })
    and every other: Rect {
      if fits(mask, other) and other.y + other.height <= bottom and other.x < x {
        not beats(other, best) or is_followed(open, bottom, other)
      }
    }
}

proof fn sweep_one_column(
  mask: Mask,
  row: Int,
  column: Int,
  height: Int,
  open: [Open],
  was_best: Rect,
  kept: Int,
  left: Int,
  best: Rect,
) {
  require 0 <= row < mask.ys.size - 1 and 0 <= column < mask.xs.size

  spec (x, bottom) = (mask.xs[column], mask.ys[row + 1])

  require is_swept(mask, row, column, open, was_best) and is_height(mask, column, bottom, height)
  require are_closed(open, kept, height, x, bottom, was_best, left, best)
  require every each in open[..kept] { each.height < height }

  spec now_open = if height > 0 { open[..kept] + [Open { left, height }] } else { open[..kept] }
  claim is_swept(mask, row, column + 1, now_open, best)

  next_x = mask.xs[min(column + 1, mask.xs.size - 1)]
  prove if height > 0 {
    mask.is_filled(column, band_of(mask.ys, bottom - 1)) and x < next_x
  }

  prove every each in now_open {
    is_full(mask, each.left, next_x, bottom - each.height, bottom)
  }

  prove are_stacked(now_open, next_x, bottom)
  prove is_best_above(mask, best, mask.ys[row])
  prove every other: Rect {
    if fits(mask, other) and other.y + other.height <= bottom and other.x < next_x {
      not beats(other, best) or is_followed(now_open, bottom, other)
    }
  } by {
    if other.y + other.height > mask.ys[row] and beats(other, best) {
      if other.x + other.width > x {
        a_rect_is_under_its_columns(mask, row, column, height, other)
      } else {
        // It ends here, so an open rectangle that encloses it is at least as good.
        prove every each in open {
          if each.left <= other.x and bottom - each.height <= other.y {
            not beats(other, each.ended_at(x, bottom))
          }
        }
      }
    }
  }
}

// A column is at least as tall as a rectangle that fits, and has cells in it on the current row.
proof fn a_rect_is_under_its_columns(mask: Mask, row: Int, column: Int, height: Int, rect: Rect) {
  require 0 <= row < mask.ys.size - 1 and 0 <= column < mask.xs.size
  require is_height(mask, column, mask.ys[row + 1], height) and fits(mask, rect)
  require mask.ys[row] < rect.y + rect.height <= mask.ys[row + 1]
  require rect.x < mask.xs[min(column + 1, mask.xs.size - 1)]
    and mask.xs[column] < rect.x + rect.width
  claim height > 0 and mask.ys[row + 1] - height <= rect.y

  x = max(rect.x, mask.xs[column])
  y = min(mask.ys[row + 1] - height - 1, rect.y + rect.height - 1)
  prove band_of(mask.xs, x) == column
  prove band_of(mask.ys, y) == band_of(mask.ys, mask.ys[row + 1] - height - 1)
}

// Whatever fits is between the mask's first and last lines.
proof fn fitting_rects_are_inside(mask: Mask, rect: Rect) {
  require fits(mask, rect)
  claim mask.xs[0] <= rect.x < mask.xs[mask.xs.size - 1]
  claim mask.ys[0] < rect.y + rect.height <= mask.ys[mask.ys.size - 1]
}

proof fn nothing_fits_outside(mask: Mask) {
  claim every rect: Rect {
    if fits(mask, rect) {
      mask.xs[0] <= rect.x < mask.xs[mask.xs.size - 1]
        and mask.ys[0] < rect.y + rect.height <= mask.ys[mask.ys.size - 1]
    }
  } by {
    fitting_rects_are_inside(mask, rect)
  }
}

proof fn the_last_row_settles_it(mask: Mask, best: Rect) {
  require is_best_above(mask, best, mask.ys[mask.ys.size - 1])
  claim fits(mask, best)

  column = mask.first_filled_column()
  prove fits(mask, Rect { x: mask.xs[column], y: mask.ys[0], width: 1, height: 1 })
}
