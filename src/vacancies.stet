// Where a spot of one size may still be free. A search removes the spots that it finds blocked, so
// that no later search has to look past the same captions, whatever its region or label.

import ./candidates { Candidates }
import ./geometry { Extent, Rect }
import ./obstacles { Obstacles }
import ./rects { encloses, enclosing, is_in_largest_grid, max_side, share_cells }
import ./search { Search }
import ./spots { Corners, Obstacle, Spot, has_size }

// A side that has room for more holes than this is halved, and not cut at a hole's edge. More makes
// the tree deeper, and fewer cuts it into more pieces. bench/ is about as quick with 128, and is
// slower with 8 or 1,024. No answer depends on it.
const longest_run = 32

// A set of spots, which are all among `bounds`.
pub type Vacancies { bounds: Corners, parts: Parts }
  claim is_in_largest_grid(@bounds.cells)
  claim if @parts is :pair(low, high) {
    encloses(@bounds.cells, low.bounds.cells)
      and encloses(@bounds.cells, high.bounds.cells)
      and not share_cells(low.bounds.cells, high.bounds.cells)
  }

type Parts = empty | whole | pair(Vacancies, Vacancies)

pub spec fn Vacancies.has(self, spot: Spot) -> Bool {
  claim if result { @bounds.has(spot) }

  match @parts {
    :empty => false
    :whole => @bounds.has(spot)
    :pair(low, high) => low.has(spot) or high.has(spot)
  }
}

internal fn Vacancies.new(corners: Corners) -> Vacancies {
  proved require is_in_largest_grid(corners.cells)
  claim every spot: Spot { result.has(spot) == corners.has(spot) }

  Vacancies { bounds: corners, parts: :whole }
}

// Looks for a better spot than the search has, among some corners.
// allow(deep-input): `where_to_cut` keeps the tree shallow.
internal fn Vacancies.improve(edit self, edit search: Search, corners: Corners, taken: Obstacles) {
  proved require search.can_try(corners)
  decreases (@bounds.cells.width + @bounds.cells.height, Int(@parts is :whole))
  claim never panics except ["deep recursion"]
  claim terminates
  claim encloses(old @bounds.cells, @bounds.cells) and search.follows(old search, corners, taken)

  // No free spot is removed, or passed over for a worse one.
  claim every spot: Spot {
    if (old self).has(spot) and has_size(spot, search.size) and not taken.blocks(spot) {
      @has(spot) and if corners.has(spot) { search.is_past(spot) }
    }
  }

  if not @bounds.meet(corners) { return }
  nearest = Candidates.new(@bounds.shared_with(corners), search.size, search.label)
  if not search.could_use(nearest) { return }

  match edit @parts {
    :empty => {}
    :whole => {
      obstacle = taken.in_the_way_of(nearest.spot) else {
        search.best = nearest
        return
      }

      self = all_but(@bounds, obstacle, search.size)
      @improve(edit search, corners, taken)
    }
    :pair(low, high) => {
      // What's found in the nearer part may rule out the other.
      if cells_between(high.bounds, nearest.spot) < cells_between(low.bounds, nearest.spot) {
        high.improve(edit search, corners, taken)
        low.improve(edit search, corners, taken)
      } else {
        low.improve(edit search, corners, taken)
        high.improve(edit search, corners, taken)
      }

      @tidy()
    }
  }
}

// How far a spot's top left cell is from some corners, across and then down.
fn cells_between(corners: Corners, spot: Spot) -> Int {
  Rect { x, y, width, height } = corners.cells
  max(0, max(x - spot.x, spot.x - (x + width - 1)))
    + max(0, max(y - spot.y, spot.y - (y + height - 1)))
}

// Drops a part that's empty, and shrinks the bounds to what's left.
fn Vacancies.tidy(edit self) {
  claim never panics
  claim encloses(old @bounds.cells, @bounds.cells)
  claim every spot: Spot { @has(spot) == (old self).has(spot) }

  :pair(low, high) = edit @parts else return
  if low.parts is :empty {
    self = replace(edit high, Vacancies { bounds: high.bounds, parts: :empty })
  } else if high.parts is :empty {
    self = replace(edit low, Vacancies { bounds: low.bounds, parts: :empty })
  } else {
    @bounds = Corners { cells: enclosing(low.bounds.cells, high.bounds.cells) }
  }
}

// The spots among some corners, but for those that overlap an obstacle.
// allow(deep-input): `where_to_cut` shortens a side by a fair part of it in every two cuts.
fn all_but(corners: Corners, obstacle: Obstacle, size: Extent) -> Vacancies {
  proved require is_in_largest_grid(corners.cells) and is_in_largest_grid(obstacle)
  proved require 1 <= size.width <= max_side and 1 <= size.height <= max_side
  decreases corners.cells.width + corners.cells.height
  claim never panics except ["deep recursion"]
  claim terminates
  claim encloses(corners.cells, result.bounds.cells)
  claim every spot: Spot {
    if has_size(spot, size) {
      result.has(spot) == (corners.has(spot) and not share_cells(obstacle, spot))
    }
  }

  blocked = Corners.blocked_by(obstacle, size)
  if not corners.meet(blocked) { return Vacancies.new(corners) }
  hole = corners.shared_with(blocked)
  if hole == corners { return Vacancies { bounds: corners, parts: :empty } }

  (low, high) = cut_in_two(corners, hole)
  var both = Vacancies {
    bounds: corners,
    parts: :pair(all_but(low, obstacle, size), all_but(high, obstacle, size)),
  }

  both.tidy()
  both
}

// Cuts across the side along which more such holes would fit.
fn cut_in_two(whole: Corners, hole: Corners) -> (Corners, Corners) {
  proved require is_in_largest_grid(whole.cells) and is_in_largest_grid(hole.cells)
  proved require encloses(whole.cells, hole.cells) and hole != whole
  claim never panics
  claim is_in_largest_grid(result.0.cells) and is_in_largest_grid(result.1.cells)
  claim encloses(whole.cells, result.0.cells)
    and encloses(whole.cells, result.1.cells)
    and not share_cells(result.0.cells, result.1.cells)
  claim every spot: Spot {
    whole.has(spot) == (result.0.has(spot) or result.1.has(spot))
  }

  (outer, inner) = (whole.cells, hole.cells)
  (low, high) = if outer.width * inner.height >= outer.height * inner.width {
    at = where_to_cut(outer.width, inner.x - outer.x, inner.width)
    (Rect { ..outer, width: at }, Rect { ..outer, x: outer.x + at, width: outer.width - at })
  } else {
    at = where_to_cut(outer.height, inner.y - outer.y, inner.height)
    (Rect { ..outer, height: at }, Rect { ..outer, y: outer.y + at, height: outer.height - at })
  }

  (Corners { cells: low }, Corners { cells: high })
}

// A cut at a hole's edge leaves the fewest pieces. But cutting there for each of a long run of
// small holes would make a tree as deep as the run is long, so a much longer side is halved
// instead.
fn where_to_cut(length: Int, hole_start: Int, hole_length: Int) -> Int {
  if length > longest_run * hole_length { return length / 2 }
  hole_end = hole_start + hole_length
  if hole_start > length - hole_end { hole_start } else { hole_end }
}
