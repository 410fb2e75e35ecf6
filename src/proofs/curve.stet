// What's proved about a whole grid's path. Most of it is stated with `visits` and `step_of`, since
// `cell_at` and `step_at` cite these lemmas to claim the same of themselves.

part of curve

// The body starts at the top left, and the tail is the rest of the grid, to its right or below it.
spec fn fill_grid(body: Block, tail: Block?, width: Int, height: Int) -> Bool {
  grid = Rect { x: 0, y: 0, width, height }
  body.first_step == 0 and body.heading is :east | :south and match tail {
    none => body.rect == grid
    some(rest) => body.leads_to(rest)
      and rest.heading is :east | :south
      and rest.end_step() == width * height
      and rest.rect.x + rest.rect.width == width
      and rest.rect.y + rest.rect.height == height
      and ((rest.rect.y == 0 and body.rect == Rect { ..grid, width: rest.rect.x })
        or (rest.rect.x == 0 and body.rect == Rect { ..grid, height: rest.rect.y }))
  }
}

// No cell is visited twice.
pub proof fn each_step_has_its_own_cell(curve: Curve, step: Int) {
  require 0 <= step < curve.width * curve.height
  claim curve.step_of(curve.visits(step)) == step

  if curve.body.has_step(step) { block.step_leads_back(curve.body, step) }

  // The same goes for the tail.
  if curve.tail is some(tail) and tail.has_step(step) { block.step_leads_back(tail, step) }
}

// No cell is left out.
pub proof fn each_cell_is_visited(curve: Curve, cell: Cell) {
  require 0 <= cell.x < curve.width and 0 <= cell.y < curve.height
  claim curve.visits(curve.step_of(cell)) == cell

  if curve.body.rect.has(cell) { block.cell_leads_back(curve.body, cell) }

  // The same goes for the tail.
  if curve.tail is some(tail) and tail.rect.has(cell) { block.cell_leads_back(tail, cell) }
}

// The path never jumps, even diagonally.
pub proof fn each_step_crosses_a_side(curve: Curve, step: Int) {
  require 0 <= step < curve.width * curve.height - 1
  claim share_side(curve.visits(step), curve.visits(step + 1))

  block.ends_are_corners(curve.body)
  if step + 1 < curve.body.end_step() { block.steps_share_a_side(curve.body, step) }
  if curve.tail is some(tail) {
    block.ends_are_corners(tail)

    // The corners cover the step from the body to the tail, and this covers those inside it.
    if tail.has_step(step) { block.steps_share_a_side(tail, step) }
  }
}

// Both ends of the path are on the grid's border. So the cells before and after any stretch of it
// lead out of the grid, and the stretch can't surround them. That's why an outline is one loop.
pub proof fn both_ends_are_on_the_border(curve: Curve) {
  spec end = curve.visits(curve.width * curve.height - 1)
  claim curve.visits(0) == Cell { x: 0, y: 0 }
  claim end.x == curve.width - 1 or end.y == curve.height - 1

  block.ends_are_corners(curve.body)
  if curve.tail is some(tail) { block.ends_are_corners(tail) }
}

// Regions are compact. If a stretch's cells could be packed into a box with some side, no two of
// them are as much as four times that apart, across or down.
pub proof fn every_stretch_is_compact(curve: Curve, steps: Span, side: Int, first: Int, last: Int) {
  require 0 <= steps.start <= first <= last < steps.end <= curve.width * curve.height
  require side >= 1 and steps.end - steps.start <= min(side, curve.width) * min(side, curve.height)
  claim curve.cell_at(first) is some(a)
    and curve.cell_at(last) is some(b)
    and -4 * side < a.x - b.x < 4 * side
    and -4 * side < a.y - b.y < 4 * side

  narrow = min(curve.width, curve.height)
  if curve.body.has_step(last) {
    block.stretches_are_compact(curve.body, first, last, side, narrow)
  } else if curve.tail is some(tail) {
    if tail.has_step(first) {
      block.stretches_are_compact(tail, first, last, side, narrow)
    } else {
      block.stretches_across_a_join(curve.body, tail, first, last, side, narrow)
    }
  }
}
