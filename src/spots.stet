// The three things that a rectangle can stand for in the search for a spot. search.stet says how
// they're used.

import ./geometry { Extent, Rect }
import ./rects { encloses, intersection, is_in_largest_grid, overlap }

// The cells that a caption would cover.
pub type Spot = Rect

// Cells that no spot may overlap: a wall of a room, or a placed caption with the gap around it.
pub type Obstacle = Rect

// Many spots of one size, as the rectangle that their top left cells fill. The spots reach further
// than that, so this has a type of its own, which can't be mistaken for the cells that they cover.
pub data Corners { cells: Rect }

pub spec fn has_size(spot: Spot, size: Extent) -> Bool {
  spot.width == size.width and spot.height == size.height
}

pub spec fn Corners.has(self, spot: Spot) -> Bool {
  @cells.x <= spot.x < @cells.x + @cells.width and @cells.y <= spot.y < @cells.y + @cells.height
}

pub spec fn Corners.count(self) -> Int { @cells.width * @cells.height }

// Whether all of the spots are inside a box.
pub spec fn Corners.keep_within(self, bounds: Rect, size: Extent) -> Bool {
  1 <= size.width <= bounds.width
    and 1 <= size.height <= bounds.height
    and @cells.width >= 0
    and @cells.height >= 0
    and bounds.x <= @cells.x
    and bounds.y <= @cells.y
    and @cells.x + @cells.width + size.width - 1 <= bounds.x + bounds.width
    and @cells.y + @cells.height + size.height - 1 <= bounds.y + bounds.height
}

// All the spots of a size that are inside a box.
pub fn Corners.within(bounds: Rect, size: Extent) -> Corners {
  (width, height) = (bounds.width - size.width + 1, bounds.height - size.height + 1)
  Corners { cells: Rect { ..bounds, width, height } }
}

// All the spots of a size that overlap an obstacle.
pub fn Corners.blocked_by(obstacle: Obstacle, size: Extent) -> Corners {
  Corners {
    cells: Rect {
      x: obstacle.x - size.width + 1,
      y: obstacle.y - size.height + 1,
      width: obstacle.width + size.width - 1,
      height: obstacle.height + size.height - 1,
    },
  }
}

// Whether two sets have a spot in common. This and `shared_with` are inline because an importer's
// release can only prove that their sums don't overflow where they're called.
pub inline fn Corners.meet(self, other: Corners) -> Bool { overlap(@cells, other.cells) }

// The spots that two sets have in common, if they meet.
pub inline fn Corners.shared_with(self, other: Corners) -> Corners {
  Corners { cells: intersection(@cells, other.cells) }
}

// Cuts what's left around a hole into four pieces. Some may be empty. The first cuts go across the
// longer side, so that many holes don't leave long, thin strips.
internal fn Corners.pieces_around(self, hole: Corners) -> [Corners; 4] {
  proved require is_in_largest_grid(@cells) and is_in_largest_grid(hole.cells)
  proved require encloses(@cells, hole.cells)
  claim never panics
  claim every piece in result {
    piece.cells.width >= 0 and piece.cells.height >= 0 and encloses(@cells, piece.cells)
  }

  claim result.sum(piece => piece.count()) == @count() - hole.count()
  claim every spot: Spot {
    if @has(spot) {
      hole.has(spot) or any piece in result { piece.has(spot) }
    }
  }

  (outer, inner) = (@cells, hole.cells)
  (right, bottom) = (inner.x + inner.width, inner.y + inner.height)
  (beside, in_line) = if outer.width >= outer.height { (outer, inner) } else { (inner, outer) }
  [
    Corners { cells: Rect { ..beside, x: outer.x, width: inner.x - outer.x } },
    Corners { cells: Rect { ..beside, x: right, width: outer.x + outer.width - right } },
    Corners { cells: Rect { ..in_line, y: outer.y, height: inner.y - outer.y } },
    Corners { cells: Rect { ..in_line, y: bottom, height: outer.y + outer.height - bottom } },
  ]
}
