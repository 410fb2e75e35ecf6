// Why what's true of a region's mask is true of the region.

part of region

spec fn is_mask_of(mask: Mask, curve: Curve, steps: Span) -> Bool {
  every cell: Cell {
    mask.has(cell.x, cell.y) == curve.covers(steps, cell.x, cell.y)
  }
}

// The same goes for an x or a y that's too large for a Cell.
proof fn agree_at(mask: Mask, curve: Curve, steps: Span, x: Int, y: Int) {
  require is_mask_of(mask, curve, steps)
  claim mask.has(x, y) == curve.covers(steps, x, y)

  if 0 <= x < 1 << 31 and 0 <= y < 1 << 31 {
    cell = Cell { x, y }
    prove mask.has(cell.x, cell.y) == curve.covers(steps, cell.x, cell.y)
  }
}

proof fn the_same_rects_fit(mask: Mask, curve: Curve, steps: Span, rect: Rect) {
  require is_mask_of(mask, curve, steps)
  claim fits(mask, rect) == is_inside(curve, steps, rect)

  prove every x in rect.x..rect.x + rect.width {
    every y in rect.y..rect.y + rect.height { mask.has(x, y) == curve.covers(steps, x, y) }
  } by {
    agree_at(mask, curve, steps, x, y)
  }
}

proof fn a_stretch_has_a_rect(curve: Curve, steps: Span) {
  require 0 <= steps.start < steps.end <= curve.width * curve.height
  claim any cell: Cell { curve.step_at(cell) == steps.start }

  each_step_has_its_own_cell(curve, steps.start)
}
