// A growing set of rectangles, which can find one that's in the way without looking at the rest.

import ./geometry { Rect }
import ./rects { enclosing, overlap }

// The rectangles are all in one grid.
pub type Obstacles { grid: Rect, tree: Tree }

// Each node stands for a part of the grid, and keeps the first rectangle that came to it. Later
// ones go on to the half of that part that has their middle. So whatever order they come in, the
// tree is no deeper than a grid can be halved, unless they share their middles.
type Tree = empty | node(Node)

// `bounds` encloses all of the rectangles in the node and under it.
type Node { rect: Rect, bounds: Rect, low: Tree = :empty, high: Tree = :empty }

pub fn Obstacles.new(grid: Rect) -> Obstacles { Obstacles { grid, tree: :empty } }

pub fn Obstacles.add(edit self, rect: Rect) { @tree.add(rect, @grid) }

// Returns any one of the rectangles that share a cell with `spot`, or none if none does.
pub fn Obstacles.in_the_way_of(self, spot: Rect) -> Rect? { @tree.in_the_way_of(spot) }

fn Tree.add(edit self, rect: Rect, part: Rect) {
  :node(node) = edit self else {
    self = :node(Node { rect, bounds: rect })
    return
  }

  node.bounds = enclosing(node.bounds, rect)
  (low, high) = halves_of(part)
  if rect.x + rect.width / 2 >= high.x and rect.y + rect.height / 2 >= high.y {
    node.high.add(rect, high)
  } else {
    node.low.add(rect, low)
  }
}

// Cuts across the longer side.
fn halves_of(part: Rect) -> (Rect, Rect) {
  if part.width >= part.height {
    half = part.width / 2
    (Rect { ..part, width: half }, Rect { ..part, x: part.x + half, width: part.width - half })
  } else {
    half = part.height / 2
    (Rect { ..part, height: half }, Rect { ..part, y: part.y + half, height: part.height - half })
  }
}

fn Tree.in_the_way_of(self, spot: Rect) -> Rect? {
  :node(node) = self else return none
  if not overlap(node.bounds, spot) { return none }
  if overlap(node.rect, spot) { return node.rect }
  node.low.in_the_way_of(spot) else node.high.in_the_way_of(spot)
}
