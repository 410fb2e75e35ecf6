// A path through every cell of a grid, whatever its proportions.

part proofs/curve

import ./block { Block, Heading, can_cross, is_long }
import ./geometry { Cell, Rect, Span, share_side }
import ./rects { is_in_largest_grid, max_side, times_covered }

// The path starts at the top left cell, and ends on the bottom or right border. Its steps are
// numbered from 0. Most grids are one block, and the rest have a second one as a tail.
pub type Curve { pub readonly width: Int, pub readonly height: Int, body: Block, tail: Block? }
  claim 1 <= @width <= max_side and 1 <= @height <= max_side
  claim fill_grid(@body, @tail, @width, @height)
  claim @body.is_well_shaped(min(@width, @height))
  claim if @tail is some(tail) { tail.is_well_shaped(min(@width, @height)) }

pub data BadGrid { width: Int, height: Int }

BadGrid is Shown {
  fn text(self) -> Text {
    "a grid can't be {@width} by {@height}, since each side has to be from 1 to {max_side} cells"
  }
}

pub fn Curve.new(width: Int, height: Int) -> Curve fails BadGrid {
  claim never panics
  claim succeeds == (1 <= width < 1 << 31 and 1 <= height < 1 << 31)
  claim if fails bad { bad == BadGrid { width, height } }
  claim if succeeds { result.width == width and result.height == height }

  // The path ends at the far end of the long side, unless that's odd and the short side is even.
  claim if succeeds {
    far_end = if width >= height {
      Cell { x: width - 1, y: 0 }
    } else {
      Cell { x: 0, y: height - 1 }
    }

    (result.visits(width * height - 1) == far_end)
      == (max(width, height) % 2 == 0 or min(width, height) % 2 == 1)
  } by {
    block.ends_are_corners(result.tail else result.body)
  }

  if not (1 <= width <= max_side and 1 <= height <= max_side) { fail BadGrid { width, height } }

  grid = Rect { x: 0, y: 0, width, height }
  (long, short) = (max(width, height), min(width, height))
  lengthwise: Heading = if width >= height { :east } else { :south }
  crosswise = lengthwise.turned_out
  if can_cross(long, short) {
    return Curve {
      width,
      height,
      body: Block { rect: grid, heading: lengthwise, first_step: 0 },
      tail: none,
    }
  }

  // The long side is odd and the short one is even, so the path can only cross the short way.
  if not is_long(long, short) {
    return Curve {
      width,
      height,
      body: Block { rect: grid, heading: crosswise, first_step: 0 },
      tail: none,
    }
  }

  // Doing that in a long grid would stretch the regions. So only a tail that's nearly square is
  // crossed that way, and its odd side leaves an even length for the body.
  tail_side = short - 1
  (body_rect, tail_rect) = if width >= height {
    (
      Rect { ..grid, width: long - tail_side },
      Rect { ..grid, x: long - tail_side, width: tail_side },
    )
  } else {
    (
      Rect { ..grid, height: long - tail_side },
      Rect { ..grid, y: long - tail_side, height: tail_side },
    )
  }

  body = Block { rect: body_rect, heading: lengthwise, first_step: 0 }
  tail = Block { rect: tail_rect, heading: crosswise, first_step: body.end_step() }
  Curve { width, height, body, tail }
}

pub fn Curve.cell_count(self) -> Int {
  claim never panics

  @width * @height
}

internal fn Curve.grid(self) -> Rect { Rect { x: 0, y: 0, width: @width, height: @height } }

// Returns the cell that the path visits at a step, or none if it has no such step.
pub fn Curve.cell_at(self, step: Int) -> Cell? {
  claim never panics
  claim terminates
  claim (result is not none) == (0 <= step < @width * @height)
  claim if result is some(cell) { 0 <= cell.x < @width and 0 <= cell.y < @height }
  claim if result is some(cell) { cell == @visits(step) }

  // The round trips are claimed here, since an importer's proofs can't see the lemmas.
  claim if result is some(cell) { @step_of(cell) == step } by {
    each_step_has_its_own_cell(self, step)
  }

  claim if result is some(cell) and step + 1 < @width * @height {
    share_side(cell, @visits(step + 1))
  } by {
    each_step_crosses_a_side(self, step)
  }

  if @body.has_step(step) { return @body.cell_at(step) }
  if @tail is some(tail) and tail.has_step(step) { tail.cell_at(step) } else { none }
}

// Returns the step at which the path visits a cell, or none if the cell is outside the grid.
pub fn Curve.step_at(self, cell: Cell) -> Int? {
  claim never panics
  claim terminates
  claim (result is not none) == (0 <= cell.x < @width and 0 <= cell.y < @height)
  claim if result is some(step) { 0 <= step < @width * @height and step == @step_of(cell) }
  claim if result is some(step) { @visits(step) == cell } by { each_cell_is_visited(self, cell) }

  if @body.rect.has(cell) { return @body.step_at(cell) }
  if @tail is some(tail) and tail.rect.has(cell) { tail.step_at(cell) } else { none }
}

// What `cell_at` and `step_at` return. A spec function has to use these two in their place, since
// an importer's release doesn't suppose that a loop ends.
pub spec fn Curve.visits(self, step: Int) -> Cell {
  require 0 <= step < @width * @height
  claim 0 <= result.x < @width and 0 <= result.y < @height

  if @tail is some(tail) and tail.has_step(step) { tail.visits(step) } else { @body.visits(step) }
}

pub spec fn Curve.step_of(self, cell: Cell) -> Int {
  require 0 <= cell.x < @width and 0 <= cell.y < @height
  claim 0 <= result < @width * @height

  if @tail is some(tail) and tail.rect.has(cell) { tail.step_of(cell) } else { @body.step_of(cell) }
}

// Whether the path visits the cell (x, y) during some steps.
pub spec fn Curve.covers(self, steps: Span, x: Int, y: Int) -> Bool {
  0 <= x < @width and 0 <= y < @height and steps.has(@step_of(Cell { x, y }))
}

// Returns a few rectangles that hold exactly the cells of some steps, and don't overlap. Steps that
// the path doesn't have add nothing.
pub fn Curve.rects_of(self, steps: Span) -> List<Rect> {
  claim terminates
  claim never panics except ["deep recursion"]
  claim every rect in result { is_in_largest_grid(rect) }
  claim every cell: Cell {
    times_covered(result, cell) == Int(@covers(steps, cell.x, cell.y))
  }

  var rects = List<Rect>()
  @body.add_rects(steps, edit rects)
  if @tail is some(tail) { tail.add_rects(steps, edit rects) }
  rects
}
