// Why what's true of a region's mask is true of the region.

part of region

spec fn is_mask_of(mask: Mask, curve: Curve, steps: Span) -> Bool {
  every cell: Cell {
    mask.has(cell.x, cell.y) == curve.covers(steps, cell.x, cell.y)
  }
}

// The same goes for an x or a y that's too large for a Cell.
proof fn agree_at(mask: Mask, curve: Curve, steps: Span, x: Int, y: Int) {
  require is_mask_of(mask, curve, steps)
  claim mask.has(x, y) == curve.covers(steps, x, y)
}

proof fn a_stretch_has_a_rect(curve: Curve, steps: Span) {
  require 0 <= steps.start < steps.end <= curve.width * curve.height
  claim any cell: Cell { curve.covers(steps, cell.x, cell.y) }

  each_step_has_its_own_cell(curve, steps.start)
}

pub proof fn inside_is_in_the_grid(curve: Curve, steps: Span, rect: Rect) {
  require is_inside(curve, steps, rect)
  claim is_in_grid(curve.grid(), rect)
}
