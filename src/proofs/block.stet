// Why a block's path visits each of its cells once, by steps across a side. Each lemma is an
// induction over the splits.

part of block

// The corner where the path enters the block.
pub spec fn Block.entry(self) -> Cell {
  if @heading is :east | :south {
    Cell { x: @rect.x, y: @rect.y }
  } else {
    Cell { x: @rect.x + @rect.width - 1, y: @rect.y + @rect.height - 1 }
  }
}

// The corner where the path leaves the block.
pub spec fn Block.exit(self) -> Cell {
  if @heading is :east | :north {
    Cell { x: @rect.x + @rect.width - 1, y: @rect.y }
  } else {
    Cell { x: @rect.x, y: @rect.y + @rect.height - 1 }
  }
}

spec fn is_smaller_part(inner: Rect, outer: Rect) -> Bool {
  outer.x <= inner.x
    and inner.x + inner.width <= outer.x + outer.width
    and outer.y <= inner.y
    and inner.y + inner.height <= outer.y + outer.height
    and inner.width + inner.height < outer.width + outer.height
}

// Each of the block's cells is in exactly one part.
spec fn Block.is_tiled_by(self, split: Split) -> Bool {
  (first, last) = (split.first.rect, split.last.rect)
  is_smaller_part(first, @rect)
    and is_smaller_part(last, @rect)
    and not share_cells(first, last)
    and if split.middle is some(middle) {
      is_smaller_part(middle.rect, @rect)
        and not share_cells(first, middle.rect)
        and not share_cells(middle.rect, last)
    }
    and every cell: Cell {
      if @rect.has(cell) {
        first.has(cell)
          or last.has(cell)
          or (split.middle is some(middle) and middle.rect.has(cell))
      }
    }
}

pub spec fn Block.leads_to(self, next: Block) -> Bool {
  @end_step() == next.first_step and share_side(@exit(), next.entry())
}

// The parts join up into a path from the block's entry to its exit.
spec fn Block.is_crossed_through(self, split: Split) -> Bool {
  Split { first, middle, last } = split
  first.first_step == @first_step
    and first.entry() == @entry()
    and last.end_step() == @end_step()
    and last.exit() == @exit()
    and if middle is some(between) {
      first.leads_to(between) and between.leads_to(last)
    } else {
      first.leads_to(last)
    }
}

pub proof fn step_leads_back(block: Block, step: Int) {
  require block.has_step(step)
  decreases block.rect.width + block.rect.height
  claim block.step_of(block.visits(step)) == step

  if block.breadth() > 1 { step_leads_back(block.parts().part_with_step(step), step) }
}

pub proof fn cell_leads_back(block: Block, cell: Cell) {
  require block.rect.has(cell)
  decreases block.rect.width + block.rect.height
  claim block.visits(block.step_of(cell)) == cell

  if block.breadth() > 1 { cell_leads_back(block.parts().part_with_cell(cell), cell) }
}

pub proof fn ends_are_corners(block: Block) {
  decreases block.rect.width + block.rect.height
  claim block.visits(block.first_step) == block.entry()
  claim block.visits(block.end_step() - 1) == block.exit()

  if block.breadth() > 1 {
    ends_are_corners(block.parts().first)
    ends_are_corners(block.parts().last)
  }
}

pub proof fn steps_share_a_side(block: Block, step: Int) {
  require block.has_step(step) and step + 1 < block.end_step()
  decreases block.rect.width + block.rect.height
  claim share_side(block.visits(step), block.visits(step + 1))

  if block.breadth() > 1 {
    here = block.parts().part_with_step(step)
    if step + 1 < here.end_step() {
      steps_share_a_side(here, step)
    } else {
      ends_are_corners(here)
      ends_are_corners(block.parts().part_with_step(step + 1))
    }
  }
}
