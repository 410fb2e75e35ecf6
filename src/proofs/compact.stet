// Why a stretch of a block's path never strays far.
//
// Splits keep a block's proportions within limits, so a part is never much smaller than the block.
// The path therefore has to fill a fair part of a block before it gets far from the entry, and the
// same goes backward from the exit. Any stretch ends one part and begins the next, or else it
// fills a whole part in between.
//
// Throughout, `narrow` is the grid's shorter side.

part of block

// The longer side of the box around two cells.
pub spec fn extent(a: Cell, b: Cell) -> Int {
  max(max(a.x - b.x, b.x - a.x), max(a.y - b.y, b.y - a.y)) + 1
}

// A block is at most twice as broad as it's long. It's at most four times as long as it's broad,
// unless the grid leaves it no more room.
pub spec fn Block.is_well_shaped(self, narrow: Int) -> Bool {
  (@breadth() == 1 or @breadth() <= @length() / 2 * 4)
    and (@length() <= 4 * @breadth() or narrow <= @breadth())
}

proof fn parts_are_well_shaped(block: Block, narrow: Int) {
  require block.breadth() > 1 and block.is_well_shaped(narrow)

  spec split = block.parts()
  claim split.first.is_well_shaped(narrow) and split.last.is_well_shaped(narrow)
  claim if split.middle is some(middle) { middle.is_well_shaped(narrow) }
}

// Whether this many cells are enough for the path to get so far from a block's corner.
pub spec fn can_reach(distance: Int, cells: Int, narrow: Int) -> Bool {
  distance * distance <= 8 * cells or distance * narrow <= 3 * cells
}

proof fn more_cells_reach_further(near: Int, far: Int, few: Int, many: Int, narrow: Int) {
  require 0 <= near <= far and few <= many and narrow >= 1 and can_reach(far, few, narrow)
  claim can_reach(near, many, narrow)
}

spec fn Block.longer_side(self) -> Int { max(@rect.width, @rect.height) }

// Any one part, and a cell more, is enough to reach across the whole block.
proof fn parts_are_large(block: Block, narrow: Int) {
  require block.breadth() > 1 and block.is_well_shaped(narrow) and narrow >= 1

  spec split = block.parts()
  claim can_reach(block.longer_side(), split.first.rect.area() + 1, narrow)
  claim can_reach(block.longer_side(), split.last.rect.area() + 1, narrow)
  claim if split.middle is some(middle) {
    can_reach(block.longer_side(), middle.rect.area() + 1, narrow)
  }

  (length, breadth) = (block.length(), block.breadth())
  if is_long(length, breadth) {
    half = even_half(length)
    prove split.first.rect.area() == half * breadth
      and split.last.rect.area() == (length - half) * breadth

    // Either half will do.
    halves_are_large(length, breadth, half, narrow)
    halves_are_large(length, breadth, length - half, narrow)
  } else {
    (half, depth) = (length / 2, even_half(breadth))
    prove split.first.rect.area() == half * depth
      and split.last.rect.area() == (length - half) * depth
    thirds_are_large(length, breadth)
  }
}

proof fn halves_are_large(length: Int, breadth: Int, half: Int, narrow: Int) {
  require 2 <= breadth and 4 <= length and length <= 2 * half + 2 and 2 <= half
  require length <= 4 * breadth or 1 <= narrow <= breadth
  require length < 4 * breadth or length <= 2 * half or narrow <= breadth
  claim can_reach(length, half * breadth + 1, narrow)
}

proof fn thirds_are_large(length: Int, breadth: Int) {
  require 2 <= breadth <= max_side and 1 <= length <= max_side
  require breadth <= length / 2 * 4 and not is_long(length, breadth) and can_cross(length, breadth)

  spec (side, depth) = (max(length, breadth), even_half(breadth))
  claim side * side <= 8 * (length / 2 * depth + 1)
  claim side * side <= 8 * (length * (breadth - depth) + 1)
}

pub proof fn the_path_stays_near_the_entry(block: Block, step: Int, narrow: Int) {
  require block.has_step(step) and block.is_well_shaped(narrow) and narrow >= 1
  decreases block.rect.width + block.rect.height

  spec (distance, cells) = (extent(block.entry(), block.visits(step)), step - block.first_step + 1)
  claim can_reach(distance, cells, narrow)

  if block.breadth() == 1 {
    prove distance == cells
  } else if block.parts().first.has_step(step) {
    parts_are_well_shaped(block, narrow)
    the_path_stays_near_the_entry(block.parts().first, step, narrow)
  } else {
    parts_are_large(block, narrow)
    more_cells_reach_further(
      distance,
      block.longer_side(),
      block.parts().first.rect.area() + 1,
      cells,
      narrow,
    )
  }
}

pub proof fn the_path_stays_near_the_exit(block: Block, step: Int, narrow: Int) {
  require block.has_step(step) and block.is_well_shaped(narrow) and narrow >= 1
  decreases block.rect.width + block.rect.height

  spec (distance, cells) = (extent(block.visits(step), block.exit()), block.end_step() - step)
  claim can_reach(distance, cells, narrow)

  if block.breadth() == 1 {
    prove distance == cells
  } else if block.parts().last.has_step(step) {
    parts_are_well_shaped(block, narrow)
    the_path_stays_near_the_exit(block.parts().last, step, narrow)
  } else {
    parts_are_large(block, narrow)
    more_cells_reach_further(
      distance,
      block.longer_side(),
      block.parts().last.rect.area() + 1,
      cells,
      narrow,
    )
  }
}

// Whether some cells could be packed into a box with this side, in a grid that may be narrower.
pub spec fn could_fit(cells: Int, side: Int, narrow: Int) -> Bool {
  side >= 1 and narrow >= 1 and cells <= side * min(side, narrow)
}

// This bound is a straight line, so those of two stretches can be added up.
proof fn a_bound_on_the_reach(distance: Int, cells: Int, side: Int, narrow: Int) {
  require distance >= 0
    and cells >= 0
    and can_reach(distance, cells, narrow)
    and could_fit(cells, side, narrow)
  claim (distance - side) * min(side, narrow) <= 2 * cells

  // The line is a tangent to the square root, which it meets at twice the side.
  prove (distance - 2 * side) * (distance - 2 * side) >= 0
}

pub proof fn stretches_across_a_join(
  early: Block,
  late: Block,
  first: Int,
  last: Int,
  side: Int,
  narrow: Int,
) {
  require early.leads_to(late) and early.has_step(first) and late.has_step(last)
  require early.is_well_shaped(narrow) and late.is_well_shaped(narrow)
  require could_fit(last - first + 1, side, narrow)
  claim extent(early.visits(first), late.visits(last)) <= 4 * side

  (before, after) =
    (extent(early.visits(first), early.exit()), extent(late.entry(), late.visits(last)))
  the_path_stays_near_the_exit(early, first, narrow)
  the_path_stays_near_the_entry(late, last, narrow)
  a_bound_on_the_reach(before, early.end_step() - first, side, narrow)
  a_bound_on_the_reach(after, last - late.first_step + 1, side, narrow)
  prove before + after <= 4 * side
}

pub proof fn stretches_are_compact(block: Block, first: Int, last: Int, side: Int, narrow: Int) {
  require block.has_step(first) and block.has_step(last) and first <= last
  require block.is_well_shaped(narrow) and could_fit(last - first + 1, side, narrow)
  decreases block.rect.width + block.rect.height

  spec (distance, cells) = (extent(block.visits(first), block.visits(last)), last - first + 1)
  claim distance <= 4 * side

  if block.breadth() > 1 {
    split = block.parts()
    (early, late) = (split.part_with_step(first), split.part_with_step(last))
    parts_are_well_shaped(block, narrow)
    if early.has_step(last) {
      stretches_are_compact(early, first, last, side, narrow)
    } else if early.leads_to(late) {
      stretches_across_a_join(early, late, first, last, side, narrow)
    } else if split.middle is some(middle) {
      // The stretch has all of the middle part.
      parts_are_large(block, narrow)
      more_cells_reach_further(distance, block.longer_side(), middle.rect.area() + 1, cells, narrow)
    }
  }
}
