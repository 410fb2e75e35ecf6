// A growing set of rectangles, which can find one that's in the way without looking at the rest.

import ./geometry { Rect }
import ./rects { encloses, enclosing, is_in_largest_grid, max_side, overlap, share_cells }
import ./spots { Obstacle, Spot }

// The rectangles are all in one grid.
pub type Obstacles { grid: Rect, tree: Tree }
  claim is_in_largest_grid(@grid) and @tree.is_sound()

// Each node stands for a part of the grid, and keeps the first rectangle that came to it. Later
// ones go on to the half of that part that has their middle. So whatever order they come in, the
// tree is no deeper than a grid can be halved, unless they pile up on each other's middles.
type Tree = empty | node(Node)

// `bounds` encloses all of the rectangles in the node and under it.
type Node { rect: Obstacle, bounds: Rect, low: Tree = :empty, high: Tree = :empty }

// Whether any of the rectangles shares a cell with a spot.
pub spec fn Obstacles.blocks(self, spot: Spot) -> Bool { @tree.blocks(spot) }

spec fn Tree.blocks(self, spot: Spot) -> Bool {
  self is :node(node)
    and (share_cells(node.rect, spot) or node.low.blocks(spot) or node.high.blocks(spot))
}

spec fn Tree.is_sound(self) -> Bool {
  :node(node) = self else return true
  is_in_largest_grid(node.rect)
    and is_in_largest_grid(node.bounds)
    and node.low.is_sound()
    and node.high.is_sound()
    and every spot: Spot {
      if @blocks(spot) { share_cells(node.bounds, spot) }
    }
}

internal fn Obstacles.new(grid: Rect) -> Obstacles {
  proved require is_in_largest_grid(grid)
  claim every spot: Spot { not result.blocks(spot) }

  Obstacles { grid, tree: :empty }
}

internal fn Obstacles.add(edit self, rect: Obstacle) {
  proved require is_in_largest_grid(rect)
  claim never panics except ["deep recursion"]
  claim terminates
  claim every spot: Spot {
    @blocks(spot) == ((old self).blocks(spot) or share_cells(rect, spot))
  }

  @tree.add(rect, @grid)
}

// Returns any one of the rectangles that share a cell with `spot`, or none if none does.
internal fn Obstacles.in_the_way_of(self, spot: Spot) -> Obstacle? {
  proved require is_in_largest_grid(spot)
  claim never panics except ["deep recursion"]
  claim terminates
  claim (result is not none) == @blocks(spot)
  claim if result is some(rect) {
    is_in_largest_grid(rect) and share_cells(rect, spot) and every other: Spot {
      if share_cells(rect, other) { @blocks(other) }
    }
  }

  @tree.in_the_way_of(spot)
}

fn Tree.add(edit self, rect: Obstacle, part: Rect) {
  proved require @is_sound() and is_in_largest_grid(rect)
  proved require 0 <= part.x <= part.x + part.width <= max_side
    and 0 <= part.y <= part.y + part.height <= max_side
  claim never panics except ["deep recursion"]
  claim terminates
  claim @is_sound()
  claim every spot: Spot {
    @blocks(spot) == ((old self).blocks(spot) or share_cells(rect, spot))
  }

  :node(node) = edit self else {
    self = :node(Node { rect, bounds: rect })
    return
  }

  node.bounds = enclosing(node.bounds, rect)
  (low, high) = halves_of(part, node.rect)
  if rect.x + rect.width / 2 >= high.x and rect.y + rect.height / 2 >= high.y {
    node.high.add(rect, high)
  } else {
    node.low.add(rect, low)
  }
}

// Cuts across the side that leaves more room beside a rectangle. Long rows reach into both halves
// of a part that's no wider than they are, so cutting it that way would have a search visit both.
fn halves_of(part: Rect, rect: Obstacle) -> (Rect, Rect) {
  if part.width - rect.width >= part.height - rect.height {
    half = part.width / 2
    (Rect { ..part, width: half }, Rect { ..part, x: part.x + half, width: part.width - half })
  } else {
    half = part.height / 2
    (Rect { ..part, height: half }, Rect { ..part, y: part.y + half, height: part.height - half })
  }
}

fn Tree.in_the_way_of(self, spot: Spot) -> Obstacle? {
  proved require @is_sound() and is_in_largest_grid(spot)
  claim never panics except ["deep recursion"]
  claim terminates
  claim (result is not none) == @blocks(spot)
  claim if result is some(rect) {
    is_in_largest_grid(rect) and share_cells(rect, spot) and every other: Spot {
      if share_cells(rect, other) { @blocks(other) }
    }
  }

  :node(node) = self else return none
  if not overlap(node.bounds, spot) { return none }
  if overlap(node.rect, spot) { return node.rect }
  node.low.in_the_way_of(spot) else node.high.in_the_way_of(spot)
}
