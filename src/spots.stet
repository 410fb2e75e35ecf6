// Ranks spots by how near they are to the center of a label.

part proofs/spots

import ./geometry { Extent, Rect }
import ./rects { has_corner, is_in_largest_grid, max_side }

// Some spots that haven't been ruled out, as the rectangle that their top left cells fill. `spot`
// is the best of them.
pub data Candidates { corners: Rect, spot: Rect, distance: i128 }

pub spec fn has_size(spot: Rect, size: Extent) -> Bool {
  spot.width == size.width and spot.height == size.height
}

// Whether the center of `a` is nearer to the label's than that of `b` is. If they're as near, the
// higher wins, and then the one further left.
pub spec fn is_better_spot(a: Rect, b: Rect, label: Rect) -> Bool {
  (from_a, from_b) = (remoteness(a, label), remoteness(b, label))
  if from_a != from_b { from_a < from_b } else if a.y != b.y { a.y < b.y } else { a.x < b.x }
}

// By Pythagoras, this is the square of twice the distance between two centers.
spec fn remoteness(spot: Rect, label: Rect) -> Int {
  across = (2 * spot.x + spot.width) - (2 * label.x + label.width)
  down = (2 * spot.y + spot.height) - (2 * label.y + label.height)
  across * across + down * down
}

pub spec fn Candidates.has_its_best(self, size: Extent, label: Rect) -> Bool {
  has_corner(@corners, @spot)
    and has_size(@spot, size)
    and @distance == remoteness(@spot, label)
    and every other: Rect {
      if has_corner(@corners, other) and has_size(other, size) {
        not is_better_spot(other, @spot, label)
      }
    }
}

// Whether a spot is inside a box, wherever its top left cell is among the corners.
pub spec fn keeps_in_bounds(corners: Rect, bounds: Rect, size: Extent) -> Bool {
  1 <= size.width <= bounds.width
    and 1 <= size.height <= bounds.height
    and corners.width >= 0
    and corners.height >= 0
    and bounds.x <= corners.x
    and bounds.y <= corners.y
    and corners.x + corners.width + size.width - 1 <= bounds.x + bounds.width
    and corners.y + corners.height + size.height - 1 <= bounds.y + bounds.height
}

// The top left cells of all the spots of a size that are inside a box.
pub fn corners_within(bounds: Rect, size: Extent) -> Rect {
  Rect { ..bounds, width: bounds.width - size.width + 1, height: bounds.height - size.height + 1 }
}

// The top left cells of all the spots of a size that overlap an obstacle.
pub fn corners_blocked_by(obstacle: Rect, size: Extent) -> Rect {
  Rect {
    x: obstacle.x - size.width + 1,
    y: obstacle.y - size.height + 1,
    width: obstacle.width + size.width - 1,
    height: obstacle.height + size.height - 1,
  }
}

internal fn Candidates.new(corners: Rect, size: Extent, label: Rect) -> Candidates {
  proved require is_in_largest_grid(corners) and is_in_largest_grid(label)
  proved require 1 <= size.width <= max_side - (corners.x + corners.width - 1)
  proved require 1 <= size.height <= max_side - (corners.y + corners.height - 1)
  claim never panics
  claim result.corners == corners and result.has_its_best(size, label)

  // Where a spot can't be centered exactly, rounding down settles the tie.
  x = label.x + (label.width - size.width).floor_div(2)
  y = label.y + (label.height - size.height).floor_div(2)
  spot = Rect {
    x: x.clamp(corners.x, corners.x + corners.width - 1),
    y: y.clamp(corners.y, corners.y + corners.height - 1),
    width: size.width,
    height: size.height,
  }

  prove every other: Rect {
    if has_corner(corners, other) and has_size(other, size) {
      not is_better_spot(other, spot, label)
    }
  } by {
    the_nearest_starts_are_best(corners, spot, other, label)
  }

  Candidates { corners, spot, distance: squared_distance(spot, label) }
}

// The square of the distance between two centers. It's in half cells, so that it's a whole number.
fn squared_distance(a: Rect, b: Rect) -> i128 {
  proved require is_in_largest_grid(a) and is_in_largest_grid(b)
  claim never panics
  claim result == remoteness(a, b)

  across = i128(2 * (a.x - b.x) + a.width - b.width)
  down = i128(2 * (a.y - b.y) + a.height - b.height)
  prove -(1 << 33) <= across <= 1 << 33 and -(1 << 33) <= down <= 1 << 33
  across * across + down * down
}

pub fn comes_first(a: Candidates, b: Candidates) -> Bool {
  (a.distance, a.spot.y, a.spot.x) < (b.distance, b.spot.y, b.spot.x)
}
