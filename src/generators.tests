// Draws numbers, grids and shapes at random for the tests, at every scale.

import random
import ./curve { Curve }
import ./geometry { Rect, Span }

// A number from 1 to `limit`, where each number of digits is about as likely as any other.
pub fn any_scale(edit rng: random.Rng, limit: Int) -> Int {
  digits = limit.to_radix(2, 1).size
  1 + rng.below(max(1, limit >> rng.below(digits)))
}

// A grid whose sides may be as long as they can be. Half of them are near enough to a square that
// the path winds at every scale.
pub fn any_curve(edit rng: random.Rng) -> Curve {
  longest = (1 << 31) - 1
  if rng.below(2) == 0 {
    return Curve.new(any_scale(edit rng, longest), any_scale(edit rng, longest))
  }

  limit = longest >> rng.below(20)
  Curve.new(limit - rng.below(limit * 3 / 4), limit - rng.below(limit * 3 / 4))
}

pub fn any_stretch(edit rng: random.Rng, curve: Curve) -> Span {
  size = any_scale(edit rng, curve.cell_count())
  start = rng.below(curve.cell_count() - size + 1)
  Span { start, end: start + size }
}

// A rectangle of any size inside a grid.
pub fn any_rect(edit rng: random.Rng, grid: Rect) -> Rect {
  (width, height) = (any_scale(edit rng, grid.width), any_scale(edit rng, grid.height))
  (x, y) = (rng.below(grid.width - width + 1), rng.below(grid.height - height + 1))
  Rect { x, y, width, height }
}
