// The Hilbert-style path through one rectangle. A block is split into two or three smaller ones,
// which the path crosses in turn, until they're one cell broad. Nothing is stored for each cell:
// a lookup goes down through the blocks, in time that's logarithmic in the area.
//
// The splits are those of Jakub Červený's generalized Hilbert curve. That curve takes a diagonal
// step in some rectangles, which `can_cross` rules out here.

part proofs/block, proofs/compact

import ./geometry { Cell, Rect, Span, share_side }
import ./rects { is_in_largest_grid, max_side, share_cells, times_covered }

// The way from the corner where the path enters a block to the corner where it leaves. It enters
// at the top left if it heads east or south, and at the bottom right if it heads west or north.
pub table Heading | is_horizontal: Bool | turned_out: Heading | turned_back: Heading {
  east            | true                | :south              | :north
  south           | false               | :east               | :west
  west            | true                | :north              | :south
  north           | false               | :west               | :east
}

pub data Block { rect: Rect, heading: Heading, first_step: Int }
  where is_in_largest_grid(rect),
    0 <= first_step <= max_side * max_side - rect.area(),
    can_cross(length_of(rect, heading), breadth_of(rect, heading))

// A block's parts, in the order that the path crosses them.
data Split { first: Block, middle: Block?, last: Block }

fn length_of(rect: Rect, heading: Heading) -> Int {
  if heading.is_horizontal { rect.width } else { rect.height }
}

fn breadth_of(rect: Rect, heading: Heading) -> Int {
  if heading.is_horizontal { rect.height } else { rect.width }
}

// Whether a path can fill a rectangle and end at the other end of the side where it began. On a
// chessboard, an odd side's ends have one color, but a path through an even number of cells has to
// end on the other.
pub fn can_cross(length: Int, breadth: Int) -> Bool {
  breadth == 1 or length % 2 == 0 or (length > 1 and breadth % 2 == 1)
}

// Whether a rectangle is so long that its two halves are closer to squares than it is.
pub fn is_long(length: Int, breadth: Int) -> Bool {
  require 1 <= length <= max_side and 1 <= breadth <= max_side

  2 * length > 3 * breadth
}

// About half of a side. It's even where it can be, so that the parts can be crossed too.
fn even_half(side: Int) -> Int {
  require 2 <= side <= max_side

  if side == 2 { 1 } else { (side + 2) / 4 * 2 }
}

// The block's size along its heading.
fn Block.length(self) -> Int { length_of(@rect, @heading) }

fn Block.breadth(self) -> Int { breadth_of(@rect, @heading) }

// The step after the block's last.
pub fn Block.end_step(self) -> Int { @first_step + @rect.area() }

pub fn Block.has_step(self, step: Int) -> Bool { @first_step <= step < @end_step() }

// A part of the block, measured from the corner where the path enters.
fn Block.slice(self, along: Int, across: Int, length: Int, breadth: Int) -> Rect {
  require 0 <= along and 1 <= length <= @length() - along
  require 0 <= across and 1 <= breadth <= @breadth() - across

  Rect { x, y, width, height } = @rect
  match @heading {
    :east => Rect { x: x + along, y: y + across, width: length, height: breadth }
    :south => Rect { x: x + across, y: y + along, width: breadth, height: length }
    :west => Rect {
      x: x + width - along - length,
      y: y + height - across - breadth,
      width: length,
      height: breadth,
    }
    :north => Rect {
      x: x + width - across - breadth,
      y: y + height - along - length,
      width: breadth,
      height: length,
    }
  }
}

fn Block.split(self) -> Split {
  require @breadth() > 1
  claim never panics
  claim @is_tiled_by(result) and @is_crossed_through(result)

  if is_long(@length(), @breadth()) { @split_in_two() } else { @split_in_three() }
}

// The split, for proofs. They know nothing of a call that may not return, and an importer's release
// doesn't take that from `never panics`.
spec fn Block.parts(self) -> Split {
  require @breadth() > 1
  claim @split() returns _

  // An importer's release needs both steps.
  prove if is_long(@length(), @breadth()) { @split_in_two() returns _ }
  prove if not is_long(@length(), @breadth()) { @split_in_three() returns _ }

  @split()
}

fn Block.split_in_two(self) -> Split {
  require @breadth() > 1 and is_long(@length(), @breadth())
  claim never panics
  claim @is_tiled_by(result) and @is_crossed_through(result)

  half = even_half(@length())
  first = Block { ..self, rect: @slice(0, 0, half, @breadth()) }
  last = Block {
    rect: @slice(half, 0, @length() - half, @breadth()),
    heading: @heading,
    first_step: first.end_step(),
  }

  Split { first, middle: none, last }
}

// Hilbert's U: away from the side where the path enters, along the far side, and back again.
fn Block.split_in_three(self) -> Split {
  require @breadth() > 1 and not is_long(@length(), @breadth())
  claim never panics
  claim @is_tiled_by(result) and @is_crossed_through(result)

  half = @length() / 2
  depth = even_half(@breadth())
  first = Block { ..self, rect: @slice(0, 0, half, depth), heading: @heading.turned_out }
  middle = Block {
    rect: @slice(0, depth, @length(), @breadth() - depth),
    heading: @heading,
    first_step: first.end_step(),
  }

  last = Block {
    rect: @slice(half, 0, @length() - half, depth),
    heading: @heading.turned_back,
    first_step: middle.end_step(),
  }

  Split { first, middle, last }
}

fn Split.part_with_step(self, step: Int) -> Block {
  if step < @first.end_step() { return @first }
  if @middle is some(middle) and step < middle.end_step() { middle } else { @last }
}

fn Split.part_with_cell(self, cell: Cell) -> Block {
  if @first.rect.has(cell) { return @first }
  if @middle is some(middle) and middle.rect.has(cell) { middle } else { @last }
}

// In a block that's one cell broad, the path is a straight line.
fn Block.cell_on_line(self, step: Int) -> Cell {
  require @breadth() == 1 and @has_step(step)

  square = @slice(step - @first_step, 0, 1, 1)
  Cell { x: square.x, y: square.y }
}

fn Block.step_on_line(self, cell: Cell) -> Int {
  require @breadth() == 1 and @rect.has(cell)

  entry = @cell_on_line(@first_step)
  @first_step + (cell.x - entry.x).abs() + (cell.y - entry.y).abs()
}

// The cell that the path visits at a step. The lemmas about the path are stated with this.
pub spec fn Block.visits(self, step: Int) -> Cell {
  require @has_step(step)
  decreases @rect.width + @rect.height
  claim @rect.has(result)

  if @breadth() == 1 { @cell_on_line(step) } else { @parts().part_with_step(step).visits(step) }
}

pub fn Block.cell_at(self, step: Int) -> Cell {
  require @has_step(step)
  claim result == @visits(step)

  var block = self
  while block.breadth() > 1 {
    invariant block.has_step(step) and block.visits(step) == @visits(step)
    decreases block.rect.width + block.rect.height

    block = block.split().part_with_step(step)
  }

  block.cell_on_line(step)
}

pub fn Block.step_at(self, cell: Cell) -> Int {
  require @rect.has(cell)
  claim result == @step_of(cell)

  var block = self
  while block.breadth() > 1 {
    invariant block.rect.has(cell) and block.step_of(cell) == @step_of(cell)
    decreases block.rect.width + block.rect.height

    block = block.split().part_with_cell(cell)
  }

  block.step_on_line(cell)
}

pub spec fn Block.step_of(self, cell: Cell) -> Int {
  require @rect.has(cell)
  decreases @rect.width + @rect.height
  claim @has_step(result)

  if @breadth() == 1 { @step_on_line(cell) } else { @parts().part_with_cell(cell).step_of(cell) }
}

// Adds rectangles that hold exactly the block's cells for some steps. Only the parts at the two
// ends of the stretch are split further, so there are at most four rectangles for each level of
// splits.
// allow(deep-input): a split about halves the area, so there are only some 60 levels.
pub fn Block.add_rects(self, steps: Span, edit rects: List<Rect>) {
  decreases @rect.width + @rect.height
  claim terminates
  claim never panics except ["deep recursion"]
  claim if every rect in old rects { is_in_largest_grid(rect) } {
    every rect in rects { is_in_largest_grid(rect) }
  }

  claim every cell: Cell {
    times_covered(rects, cell)
      == times_covered(old rects, cell) + Int(@rect.has(cell) and steps.has(@step_of(cell)))
  }

  start = max(steps.start, @first_step)
  end = min(steps.end, @end_step())
  if start >= end { return }

  if start == @first_step and end == @end_step() {
    rects.push(@rect)
  } else if @breadth() == 1 {
    rects.push(@slice(start - @first_step, 0, end - start, 1))
  } else {
    split = @split()
    split.first.add_rects(steps, edit rects)
    if split.middle is some(middle) { middle.add_rects(steps, edit rects) }
    split.last.add_rects(steps, edit rects)
  }
}
