// Why one walk along a region's border takes in all of it.
//
// A ring's winding only changes from a cell to its neighbor where the ring passes between them. So
// if it keeps to the border, the winding stays the same along the region's stretch of the path. The
// stretches before and after that reach the grid's edge, where it's 0.

part of region

spec fn is_ring(mask: Mask, points: [Point]) -> Bool {
  points.size >= 2 and points[0] == points[points.size - 1] and follows_border(mask, points)
}

// How many of the lines between some points run along the left side of the cell (x, y).
spec fn passes_on_left(points: [Point], x: Int, y: Int) -> Int {
  claim result >= 0

  if points.size < 2 { return 0 }
  (from, to) = (points[points.size - 2], points[points.size - 1])
  passes_on_left(points[..points.size - 1], x, y)
    + Int(from.x == x and to.x == x and min(from.y, to.y) <= y < max(from.y, to.y))
}

spec fn passes_above(points: [Point], x: Int, y: Int) -> Int {
  claim result >= 0

  if points.size < 2 { return 0 }
  (from, to) = (points[points.size - 2], points[points.size - 1])
  passes_above(points[..points.size - 1], x, y)
    + Int(from.y == y and to.y == y and min(from.x, to.x) <= x < max(from.x, to.x))
}

// What a line adds to the winding as it's crossed: 1 going into the shape, and -1 coming out.
spec fn signed(passes: Int, was_inside: Bool, is_inside: Bool) -> Int {
  if was_inside == is_inside { 0 } else if is_inside { passes } else { -passes }
}

proof fn winding_changes_across(mask: Mask, points: [Point], x: Int, y: Int) {
  require follows_border(mask, points)
  decreases points.size
  claim winding(points, x, y) - winding(points, x - 1, y)
    == signed(passes_on_left(points, x, y), mask.has(x - 1, y), mask.has(x, y))

  if points.size >= 2 {
    winding_changes_across(mask, points[..points.size - 1], x, y)
  }
}

// The last two terms cancel in a ring.
proof fn winding_changes_downward(mask: Mask, points: [Point], x: Int, y: Int) {
  require follows_border(mask, points) and points.size >= 1
  decreases points.size

  spec (first, last) = (points[0], points[points.size - 1])
  claim winding(points, x, y) - winding(points, x, y - 1)
    == signed(passes_above(points, x, y), mask.has(x, y - 1), mask.has(x, y))
      + Int(last.y == y and last.x <= x)
      - Int(first.y == y and first.x <= x)

  if points.size >= 2 {
    winding_changes_downward(mask, points[..points.size - 1], x, y)
  }
}

proof fn edges_are_in_the_grid(mask: Mask, curve: Curve, steps: Span, from: Point, to: Point) {
  require is_mask_of(mask, curve, steps) and is_edge(mask, from, to)
  claim if from.x == to.x {
    0 <= from.x <= curve.width and 0 <= min(from.y, to.y) and max(from.y, to.y) <= curve.height
  }

  (top, bottom) = (min(from.y, to.y), max(from.y, to.y) - 1)
  agree_at(mask, curve, steps, from.x - 1, top)

  // The same goes for the edge's other end.
  agree_at(mask, curve, steps, from.x - 1, bottom)
}

// In a ring, both answers are 0.
proof fn winding_outside_the_grid(
  mask: Mask,
  curve: Curve,
  steps: Span,
  points: [Point],
  x: Int,
  y: Int,
) {
  require is_mask_of(mask, curve, steps) and follows_border(mask, points) and points.size >= 1
  decreases points.size
  claim if x < 0 or y < 0 or y >= curve.height { winding(points, x, y) == 0 }
  claim if x >= curve.width {
    winding(points, x, y) == Int(points[0].y > y) - Int(points[points.size - 1].y > y)
  }

  if points.size >= 2 {
    edges_are_in_the_grid(mask, curve, steps, points[points.size - 2], points[points.size - 1])
    winding_outside_the_grid(mask, curve, steps, points[..points.size - 1], x, y)
  }
}

spec fn winding_at_step(curve: Curve, ring: [Point], step: Int) -> Int {
  require 0 <= step < curve.width * curve.height

  winding(ring, curve.visits(step).x, curve.visits(step).y)
}

proof fn one_step_keeps_the_winding(
  mask: Mask,
  curve: Curve,
  steps: Span,
  ring: [Point],
  step: Int,
) {
  require is_mask_of(mask, curve, steps) and is_ring(mask, ring)
  require 0 <= step < curve.width * curve.height - 1 and steps.has(step) == steps.has(step + 1)
  claim winding_at_step(curve, ring, step) == winding_at_step(curve, ring, step + 1)

  each_step_crosses_a_side(curve, step)
  each_step_has_its_own_cell(curve, step)
  each_step_has_its_own_cell(curve, step + 1)
  (here, next) = (curve.visits(step), curve.visits(step + 1))
  (x, y) = (max(here.x, next.x), max(here.y, next.y))
  winding_changes_across(mask, ring, x, y)
  winding_changes_downward(mask, ring, x, y)
}

// The two steps are both before the region, both in it, or both after it.
proof fn a_stretch_keeps_the_winding(
  mask: Mask,
  curve: Curve,
  steps: Span,
  ring: [Point],
  first: Int,
  last: Int,
) {
  require is_mask_of(mask, curve, steps) and is_ring(mask, ring)
  require 0 <= first <= last < curve.width * curve.height
  require last < steps.start or (steps.start <= first and last < steps.end) or steps.end <= first
  decreases last - first
  claim winding_at_step(curve, ring, first) == winding_at_step(curve, ring, last)

  if first < last {
    one_step_keeps_the_winding(mask, curve, steps, ring, first)
    a_stretch_keeps_the_winding(mask, curve, steps, ring, first + 1, last)
  }
}

// A cell on the grid's edge that isn't in the region has the winding of the outside.
proof fn winding_on_the_grids_edge(
  mask: Mask,
  curve: Curve,
  steps: Span,
  ring: [Point],
  x: Int,
  y: Int,
) {
  require is_mask_of(mask, curve, steps) and is_ring(mask, ring) and not curve.covers(steps, x, y)
  require x == 0 or x == curve.width - 1 or y == curve.height - 1
  claim winding(ring, x, y) == 0

  (beyond_x, beyond_y) = if x == 0 {
    (-1, y)
  } else if x == curve.width - 1 {
    (x + 1, y)
  } else {
    (x, y + 1)
  }

  winding_outside_the_grid(mask, curve, steps, ring, beyond_x, beyond_y)
  winding_changes_across(mask, ring, max(x, beyond_x), y)
  winding_changes_downward(mask, ring, x, beyond_y)
}

// Any ring on the border goes around all of the region's cells equally often, and around no other.
proof fn a_ring_goes_around_the_region(
  mask: Mask,
  curve: Curve,
  steps: Span,
  ring: [Point],
  x: Int,
  y: Int,
) {
  require is_mask_of(mask, curve, steps) and is_ring(mask, ring)
  require 0 <= steps.start < steps.end <= curve.width * curve.height
  claim winding(ring, x, y)
    == if mask.has(x, y) { winding_at_step(curve, ring, steps.start) } else { 0 }

  winding_outside_the_grid(mask, curve, steps, ring, x, y)
  if 0 <= x < curve.width and 0 <= y < curve.height {
    step = curve.step_of(Cell { x, y })
    each_cell_is_visited(curve, Cell { x, y })
    if steps.has(step) {
      a_stretch_keeps_the_winding(mask, curve, steps, ring, steps.start, step)
    } else {
      end = if step < steps.start { 0 } else { curve.width * curve.height - 1 }
      a_stretch_keeps_the_winding(mask, curve, steps, ring, min(step, end), max(step, end))
      both_ends_are_on_the_border(curve)
      each_step_has_its_own_cell(curve, end)
      winding_on_the_grids_edge(mask, curve, steps, ring, curve.visits(end).x, curve.visits(end).y)
    }
  }
}

// Nothing is above the top left corner or to its left, so an edge can only leave it eastward.
proof fn edges_at_the_top_left(mask: Mask, corner: Point, from: Point, to: Point) {
  require is_top_left(mask, corner) and is_edge(mask, from, to)
  claim (from == corner)
    == (from.y == corner.y
      and to.y == corner.y
      and min(from.x, to.x) <= corner.x < max(from.x, to.x))
}

proof fn passes_at_the_top_left(mask: Mask, corner: Point, points: [Point]) {
  require is_top_left(mask, corner) and follows_border(mask, points)
  require every i in 1..points.size - 1 { points[i] != corner }
  decreases points.size
  claim passes_above(points, corner.x, corner.y) == Int(points.size >= 2 and points[0] == corner)

  if points.size >= 2 {
    edges_at_the_top_left(mask, corner, points[points.size - 2], points[points.size - 1])
    passes_at_the_top_left(mask, corner, points[..points.size - 1])
  }
}

// A ring goes around the region as often as it leaves the top left corner.
proof fn count_the_turns(mask: Mask, curve: Curve, steps: Span, ring: [Point], corner: Point) {
  require is_mask_of(mask, curve, steps) and is_ring(mask, ring) and is_top_left(mask, corner)
  require 0 <= steps.start < steps.end <= curve.width * curve.height
  require every i in 1..ring.size - 1 { ring[i] != corner }
  claim winding_at_step(curve, ring, steps.start) == Int(ring[0] == corner)

  passes_at_the_top_left(mask, corner, ring)
  winding_changes_downward(mask, ring, corner.x, corner.y)
  a_ring_goes_around_the_region(mask, curve, steps, ring, corner.x, corner.y)
  a_ring_goes_around_the_region(mask, curve, steps, ring, corner.x, corner.y - 1)
}

proof fn the_border_is_one_loop(mask: Mask, curve: Curve, steps: Span, corners: [Point]) {
  require is_mask_of(mask, curve, steps)
    and 0 <= steps.start < steps.end <= curve.width * curve.height
  require corners.size >= 1 and is_top_left(mask, corners[0]) and not corners[1..].has(corners[0])

  spec ring = corners + [corners[0]]

  require follows_border(mask, ring) and always_turns(ring)

  claim is_outline(curve, steps, corners)

  count_the_turns(mask, curve, steps, ring, corners[0])
  the_ring_never_touches_itself(mask, curve, steps, ring)
  prove every cell: Cell {
    winding(ring, cell.x, cell.y) == Int(curve.covers(steps, cell.x, cell.y))
  } by {
    a_ring_goes_around_the_region(mask, curve, steps, ring, cell.x, cell.y)
  }
}
