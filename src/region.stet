// Turns a stretch of the path into an outline and a label.

part proofs/region

import ./curve { Curve, each_step_has_its_own_cell }
import ./geometry { Cell, Point, Rect, Span }
import ./label { beats, fits, largest_rect }
import ./mask { Mask }
import ./outline { trace_outline }

// The cells of one range, which include those of its children.
pub data Region {
  // The range's index in the caller's list.
  range: Int,
  // The stretch of the path that it covers. Its size is the number of cells.
  steps: Span,
  // Its corners, clockwise from the left end of its top edge. The last joins up with the first.
  outline: List<Point>,
  // The largest rectangle inside it.
  label: Rect,
}

pub spec fn is_drawn_right(curve: Curve, region: Region) -> Bool {
  opaque

  is_best_label(curve, region.steps, region.label)
}

// A label is inside its region, and no other rectangle that's inside beats it.
spec fn is_best_label(curve: Curve, steps: Span, label: Rect) -> Bool {
  is_inside(curve, steps, label) and every other: Rect {
    if is_inside(curve, steps, other) { not beats(other, label) }
  }
}

spec fn is_inside(curve: Curve, steps: Span, rect: Rect) -> Bool {
  rect.width >= 1 and rect.height >= 1 and every x in rect.x..rect.x + rect.width {
    every y in rect.y..rect.y + rect.height { curve.covers(steps, x, y) }
  }
}

pub fn trace_region(curve: Curve, range: Int, steps: Span) -> Region {
  proved require 0 <= steps.start < steps.end <= curve.width * curve.height
  claim result.range == range and result.steps == steps
  claim is_drawn_right(curve, result)

  mask = mask_of(curve, steps)
  prove every rect: Rect { fits(mask, rect) == is_inside(curve, steps, rect) } by {
    the_same_rects_fit(mask, curve, steps, rect)
  }

  Region { range, steps, outline: trace_outline(mask), label: largest_rect(mask) }
}

fn mask_of(curve: Curve, steps: Span) -> Mask {
  proved require 0 <= steps.start < steps.end <= curve.width * curve.height
  claim never panics except ["deep recursion"]
  claim terminates
  claim is_mask_of(result, curve, steps)

  proof a_stretch_has_a_rect(curve, steps)
  Mask.new(curve.rects_of(steps))
}
