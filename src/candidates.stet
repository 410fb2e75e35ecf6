// Ranks spots by how near they are to the center of a label.

part proofs/candidates

import ./geometry { Extent, Rect }
import ./rects { is_in_largest_grid, max_side }
import ./spots { Corners, Spot, has_size }

// Some spots that haven't been ruled out. `spot` is the best of them.
pub data Candidates { corners: Corners, spot: Spot, distance: i128 }

// Whether the center of `a` is nearer to the label's than that of `b` is. If they're as near, the
// higher wins, and then the one further left.
pub spec fn is_better_spot(a: Spot, b: Spot, label: Rect) -> Bool {
  (from_a, from_b) = (remoteness(a, label), remoteness(b, label))
  if from_a != from_b { from_a < from_b } else if a.y != b.y { a.y < b.y } else { a.x < b.x }
}

// By Pythagoras, this is the square of twice the distance between two centers.
spec fn remoteness(spot: Spot, label: Rect) -> Int {
  across = (2 * spot.x + spot.width) - (2 * label.x + label.width)
  down = (2 * spot.y + spot.height) - (2 * label.y + label.height)
  across * across + down * down
}

pub spec fn Candidates.has_its_best(self, size: Extent, label: Rect) -> Bool {
  @corners.has(@spot)
    and has_size(@spot, size)
    and @distance == remoteness(@spot, label)
    and every other: Spot {
      if @corners.has(other) and has_size(other, size) { not is_better_spot(other, @spot, label) }
    }
}

internal fn Candidates.new(corners: Corners, size: Extent, label: Rect) -> Candidates {
  proved require is_in_largest_grid(corners.cells) and is_in_largest_grid(label)
  proved require 1 <= size.width <= max_side - (corners.cells.x + corners.cells.width - 1)
  proved require 1 <= size.height <= max_side - (corners.cells.y + corners.cells.height - 1)
  claim never panics
  claim result.corners == corners and result.has_its_best(size, label)

  // Where a spot can't be centered exactly, rounding down settles the tie.
  x = label.x + (label.width - size.width).floor_div(2)
  y = label.y + (label.height - size.height).floor_div(2)
  spot = Spot {
    x: x.clamp(corners.cells.x, corners.cells.x + corners.cells.width - 1),
    y: y.clamp(corners.cells.y, corners.cells.y + corners.cells.height - 1),
    width: size.width,
    height: size.height,
  }

  prove every other: Spot {
    if corners.has(other) and has_size(other, size) { not is_better_spot(other, spot, label) }
  } by {
    the_nearest_starts_are_best(corners, spot, other, label)
  }

  Candidates { corners, spot, distance: squared_distance(spot, label) }
}

// The square of the distance between two centers. It's in half cells, so that it's a whole number.
fn squared_distance(a: Rect, b: Rect) -> i128 {
  proved require is_in_largest_grid(a) and is_in_largest_grid(b)
  claim never panics
  claim result == remoteness(a, b)

  across = i128(2 * (a.x - b.x) + a.width - b.width)
  down = i128(2 * (a.y - b.y) + a.height - b.height)
  prove -(1 << 33) <= across <= 1 << 33 and -(1 << 33) <= down <= 1 << 33
  across * across + down * down
}

pub fn comes_first(a: Candidates, b: Candidates) -> Bool {
  (a.distance, a.spot.y, a.spot.x) < (b.distance, b.spot.y, b.spot.x)
}
