// Turns a stretch of the path into an outline and a label.

part proofs/region, proofs/winding, proofs/touching

import ./curve {
  Curve, both_ends_are_on_the_border, each_cell_is_visited, each_step_crosses_a_side,
  each_step_has_its_own_cell,
}
import ./geometry { Cell, Point, Rect, Span }
import ./label { beats, fits, largest_rect }
import ./mask { Mask }
import ./outline { always_turns, follows_border, is_edge, is_top_left, trace_outline }
import ./rects { is_in_grid }

// The cells of one range, which include those of its children.
pub data Region {
  // The range's index in the caller's list.
  range: Int,
  // The stretch of the path that it covers. Its size is the number of cells.
  steps: Span,
  // Its corners, clockwise from the left end of its top edge. The last joins up with the first.
  outline: List<Point>,
  // The largest rectangle inside it.
  label: Rect,
}

pub spec fn are_in_order(regions: [Region]) -> Bool {
  every j in 0..regions.size {
    every i in 0..j { regions[i].range < regions[j].range }
  }
}

pub spec fn is_drawn_right(curve: Curve, region: Region) -> Bool {
  opaque

  is_outline(curve, region.steps, region.outline)
    and is_best_label(curve, region.steps, region.label)
}

// An outline goes once clockwise around each of the region's cells, and around no other. It starts
// at the top left corner of the first of them in reading order.
spec fn is_outline(curve: Curve, steps: Span, corners: [Point]) -> Bool {
  if corners.is_empty() { return false }
  ring = corners + [corners[0]]
  (every i in 1..ring.size { (ring[i - 1].x == ring[i].x) != (ring[i - 1].y == ring[i].y) })
    and always_turns(ring)
    and never_touches_itself(ring)
    and is_first_cell(curve, steps, corners[0].x, corners[0].y)
    and every cell: Cell {
      winding(ring, cell.x, cell.y) == Int(curve.covers(steps, cell.x, cell.y))
    }
}

// How many times the lines between some points go clockwise around the cell (x, y). It's those that
// pass upward on the cell's left, less those that pass downward. A polygon is filled by this rule.
spec fn winding(points: [Point], x: Int, y: Int) -> Int {
  if points.size < 2 { return 0 }
  (from, to) = (points[points.size - 2], points[points.size - 1])
  winding(points[..points.size - 1], x, y)
    + if from.x == to.x and from.x <= x {
      Int(to.y <= y < from.y) - Int(from.y <= y < to.y)
    } else {
      0
    }
}

spec fn is_first_cell(curve: Curve, steps: Span, x: Int, y: Int) -> Bool {
  curve.covers(steps, x, y) and every cell: Cell {
    if curve.covers(steps, cell.x, cell.y) { y < cell.y or (y == cell.y and x <= cell.x) }
  }
}

// No point is on two of a ring's lines. A corner counts as being on the one that leaves it.
spec fn never_touches_itself(ring: [Point]) -> Bool {
  every point: Point {
    every j in 1..ring.size {
      every i in 1..j {
        not (is_on_line(point, ring[i - 1], ring[i]) and is_on_line(point, ring[j - 1], ring[j]))
      }
    }
  }
}

spec fn is_on_line(point: Point, from: Point, to: Point) -> Bool {
  min(from.x, to.x) <= point.x <= max(from.x, to.x)
    and min(from.y, to.y) <= point.y <= max(from.y, to.y)
    and point != to
}

// A label is inside its region, and no other rectangle that's inside beats it.
spec fn is_best_label(curve: Curve, steps: Span, label: Rect) -> Bool {
  is_inside(curve, steps, label) and every other: Rect {
    if is_inside(curve, steps, other) { not beats(other, label) }
  }
}

pub spec fn is_inside(curve: Curve, steps: Span, rect: Rect) -> Bool {
  rect.width >= 1 and rect.height >= 1 and every x in rect.x..rect.x + rect.width {
    every y in rect.y..rect.y + rect.height { curve.covers(steps, x, y) }
  }
}

internal fn trace_region(curve: Curve, range: Int, steps: Span) -> Region {
  proved require 0 <= steps.start < steps.end <= curve.width * curve.height
  claim never panics except ["deep recursion"]
  claim terminates
  claim result.range == range and result.steps == steps
  claim is_drawn_right(curve, result)

  mask = mask_of(curve, steps)
  outline = trace_outline(mask)
  proof the_border_is_one_loop(mask, curve, steps, outline)
  Region { range, steps, outline, label: largest_rect(mask) }
}

fn mask_of(curve: Curve, steps: Span) -> Mask {
  proved require 0 <= steps.start < steps.end <= curve.width * curve.height
  claim never panics except ["deep recursion"]
  claim terminates
  claim is_mask_of(result, curve, steps)

  proof a_stretch_has_a_rect(curve, steps)
  Mask.new(curve.rects_of(steps))
}
