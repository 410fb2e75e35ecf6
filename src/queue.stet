// The spots in a box that a search has still to try, best first.

import ./candidates { Candidates, comes_first, is_better_spot }
import ./geometry { Extent, Rect }
import ./rects { encloses, is_in_largest_grid, share_cells }
import ./spots { Corners, Obstacle, Spot, has_size }

pub type Queue {
  pub readonly bounds: Rect,
  pub readonly size: Extent,
  pub readonly label: Rect,
  heap: Heap<Candidates> = Heap(),
}
  claim is_in_largest_grid(@bounds) and is_in_largest_grid(@label)
  claim is_heap(@heap.items(), comes_first) and every item in @heap.items() {
    item.corners.keep_within(@bounds, @size) and item.has_its_best(@size, @label)
  }

pub spec fn Queue.has(self, spot: Spot) -> Bool {
  any item in @heap.items() { item.corners.has(spot) }
}

// A search ends because each of its passes makes this smaller.
pub spec fn Queue.spot_count(self) -> Int {
  claim result >= 0

  @heap.items().sum(item => item.corners.count())
}

pub spec fn Queue.is_for(self, bounds: Rect, size: Extent, label: Rect) -> Bool {
  @bounds == bounds and @size == size and @label == label
}

// Every spot of a size that's inside a box, ranked by a label.
internal fn Queue.new(bounds: Rect, size: Extent, label: Rect) -> Queue {
  proved require is_in_largest_grid(bounds) and is_in_largest_grid(label)
  proved require 1 <= size.width <= bounds.width and 1 <= size.height <= bounds.height
  claim never panics
  claim result.is_for(bounds, size, label)
  claim every spot: Spot {
    if has_size(spot, size) and encloses(bounds, spot) { result.has(spot) }
  }

  var queue = Queue { bounds, size, label }
  queue.add(Corners.within(bounds, size))
  queue
}

// Takes out the candidates that have the best spot.
internal fn Queue.pop(edit self) -> Candidates? {
  claim never panics
  claim @is_for(old @bounds, old @size, old @label)
  claim if result is some(next) {
    next.corners.keep_within(@bounds, @size)
      and next.has_its_best(@size, @label)
      and @spot_count() == (old self).spot_count() - next.corners.count()
  }

  claim every spot: Spot {
    if (old self).has(spot) and has_size(spot, @size) {
      result is some(next)
        and (next.corners.has(spot) or @has(spot))
        and not is_better_spot(spot, next.spot, @label)
    }
  }

  @heap.pop(comes_first)
}

// Puts some spots back, but for those that overlap an obstacle.
internal fn Queue.add_around(edit self, corners: Corners, obstacle: Obstacle) {
  proved require is_in_largest_grid(corners.cells) and corners.keep_within(@bounds, @size)
  proved require is_in_largest_grid(obstacle)
  proved require share_cells(corners.cells, Corners.blocked_by(obstacle, @size).cells)
  claim never panics
  claim @is_for(old @bounds, old @size, old @label)
  claim @spot_count() < (old self).spot_count() + corners.count()
  claim every spot: Spot {
    if (old self).has(spot)
        or (has_size(spot, @size) and corners.has(spot) and not share_cells(obstacle, spot)) {
      @has(spot)
    }
  }

  pieces = corners.pieces_around(corners.shared_with(Corners.blocked_by(obstacle, @size)))
  for i, piece in pieces {
    invariant @spot_count() == (old self).spot_count() + pieces[..i].sum(done => done.count())
    invariant every spot: Spot {
      if (old self).has(spot) or (any done in pieces[..i] { done.has(spot) }) { @has(spot) }
    }

    @add(piece)
  }
}

fn Queue.add(edit self, corners: Corners) {
  proved require corners.keep_within(@bounds, @size)
  claim never panics
  claim @is_for(old @bounds, old @size, old @label)
  claim @spot_count() == (old self).spot_count() + corners.count()
  claim every spot: Spot {
    if (old self).has(spot) or corners.has(spot) { @has(spot) }
  }

  if corners.cells.width > 0 and corners.cells.height > 0 {
    @heap.push(Candidates.new(corners, @size, @label), comes_first)
  }
}
