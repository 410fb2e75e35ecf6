// Where a spot of one size may still be free. A search removes the spots that it finds blocked, so
// that no later search has to look past the same captions, whatever its region or label.

import ./geometry { Extent, Rect }
import ./obstacles { Obstacles }
import ./rects {
  encloses, enclosing, has_corner, intersection, is_in_largest_grid, max_side, overlap, share_cells,
}
import ./spots { Candidates, comes_first, corners_blocked_by, has_size, is_better_spot }

// A set of spots, by their top left cells. Those are all in `bounds`.
pub type Vacancies { bounds: Rect, parts: Parts }
  claim is_in_largest_grid(@bounds)
  claim if @parts is :pair(low, high) {
    encloses(@bounds, low.bounds)
      and encloses(@bounds, high.bounds)
      and not share_cells(low.bounds, high.bounds)
  }

type Parts = empty | whole | pair(Vacancies, Vacancies)

// A search for a free spot, and the best that it has found so far.
pub data Search { size: Extent, label: Rect, best: Candidates? = none }

pub spec fn Vacancies.has(self, spot: Rect) -> Bool {
  claim if result { has_corner(@bounds, spot) }

  match @parts {
    :empty => false
    :whole => has_corner(@bounds, spot)
    :pair(low, high) => low.has(spot) or high.has(spot)
  }
}

// Whether a search can be made among some corners, and what it has found is ranked by its label.
pub spec fn Search.can_try(self, corners: Rect) -> Bool {
  is_in_largest_grid(corners)
    and is_in_largest_grid(@label)
    and 1 <= @size.width <= max_side - (corners.x + corners.width - 1)
    and 1 <= @size.height <= max_side - (corners.y + corners.height - 1)
    and if @best is some(best) { best.has_its_best(@size, @label) }
}

// Whether a search has found this spot, or a better one.
pub spec fn Search.is_past(self, spot: Rect) -> Bool {
  @best is some(best) and not is_better_spot(spot, best.spot, @label)
}

// Whether a search is as it was, or else has found a better spot that's free and among the corners.
pub spec fn Search.follows(self, before: Search, corners: Rect, taken: Obstacles) -> Bool {
  @size == before.size
    and @label == before.label
    and (@best == before.best
      or (@best is some(best)
        and best.has_its_best(@size, @label)
        and has_corner(corners, best.spot)
        and not taken.blocks(best.spot)
        and not before.is_past(best.spot)))
}

internal fn Vacancies.new(corners: Rect) -> Vacancies {
  proved require is_in_largest_grid(corners)
  claim every spot: Rect { result.has(spot) == has_corner(corners, spot) }

  Vacancies { bounds: corners, parts: :whole }
}

// Whether the best of some candidates would beat what's been found.
pub fn Search.could_use(self, candidates: Candidates) -> Bool {
  if @best is some(best) { comes_first(candidates, best) } else { true }
}

// Looks for a better spot than the search has, among those whose top left cells are in `corners`.
// allow(deep-input): `where_to_cut` keeps the tree shallow.
internal fn Vacancies.improve(edit self, edit search: Search, corners: Rect, taken: Obstacles) {
  proved require search.can_try(corners)
  decreases (@bounds.width + @bounds.height, Int(@parts is :whole))
  claim never panics except ["deep recursion"]
  claim terminates
  claim encloses(old @bounds, @bounds) and search.follows(old search, corners, taken)

  // No free spot is removed, or passed over for a worse one.
  claim every spot: Rect {
    if (old self).has(spot) and has_size(spot, search.size) and not taken.blocks(spot) {
      @has(spot) and if has_corner(corners, spot) { search.is_past(spot) }
    }
  }

  if not overlap(@bounds, corners) { return }
  nearest = Candidates.new(intersection(@bounds, corners), search.size, search.label)
  if not search.could_use(nearest) { return }

  match edit @parts {
    :empty => {}
    :whole => {
      obstacle = taken.in_the_way_of(nearest.spot) else {
        search.best = nearest
        return
      }

      self = all_but(@bounds, obstacle, search.size)
      @improve(edit search, corners, taken)
    }
    :pair(low, high) => {
      // What's found in the nearer part may rule out the other.
      if cells_between(high.bounds, nearest.spot) < cells_between(low.bounds, nearest.spot) {
        high.improve(edit search, corners, taken)
        low.improve(edit search, corners, taken)
      } else {
        low.improve(edit search, corners, taken)
        high.improve(edit search, corners, taken)
      }

      @tidy()
    }
  }
}

// How far a spot's top left cell is from some corners, across and then down.
fn cells_between(corners: Rect, spot: Rect) -> Int {
  max(0, max(corners.x - spot.x, spot.x - (corners.x + corners.width - 1)))
    + max(0, max(corners.y - spot.y, spot.y - (corners.y + corners.height - 1)))
}

// Drops a part that's empty, and shrinks the bounds to what's left.
fn Vacancies.tidy(edit self) {
  claim never panics
  claim encloses(old @bounds, @bounds)
  claim every spot: Rect { @has(spot) == (old self).has(spot) }

  :pair(low, high) = edit @parts else return
  if low.parts is :empty {
    self = replace(edit high, Vacancies { bounds: high.bounds, parts: :empty })
  } else if high.parts is :empty {
    self = replace(edit low, Vacancies { bounds: low.bounds, parts: :empty })
  } else {
    @bounds = enclosing(low.bounds, high.bounds)
  }
}

// The spots of a size whose top left cells are among some corners, but for those that overlap an
// obstacle.
// allow(deep-input): `where_to_cut` shortens a side by a fair part of it in every two cuts.
fn all_but(corners: Rect, obstacle: Rect, size: Extent) -> Vacancies {
  proved require is_in_largest_grid(corners) and is_in_largest_grid(obstacle)
  proved require 1 <= size.width <= max_side and 1 <= size.height <= max_side
  decreases corners.width + corners.height
  claim never panics except ["deep recursion"]
  claim terminates
  claim encloses(corners, result.bounds)
  claim every spot: Rect {
    if has_size(spot, size) {
      result.has(spot) == (has_corner(corners, spot) and not share_cells(obstacle, spot))
    }
  }

  blocked = corners_blocked_by(obstacle, size)
  if not overlap(corners, blocked) { return Vacancies.new(corners) }
  hole = intersection(corners, blocked)
  if hole == corners { return Vacancies { bounds: corners, parts: :empty } }

  (low, high) = cut_in_two(corners, hole)
  var both = Vacancies {
    bounds: corners,
    parts: :pair(all_but(low, obstacle, size), all_but(high, obstacle, size)),
  }

  both.tidy()
  both
}

// Cuts across the side along which more such holes would fit.
fn cut_in_two(whole: Rect, hole: Rect) -> (Rect, Rect) {
  proved require is_in_largest_grid(whole) and is_in_largest_grid(hole)
  proved require encloses(whole, hole) and hole != whole
  claim never panics
  claim is_in_largest_grid(result.0) and is_in_largest_grid(result.1)
  claim encloses(whole, result.0)
    and encloses(whole, result.1)
    and not share_cells(result.0, result.1)
  claim every spot: Rect {
    has_corner(whole, spot) == (has_corner(result.0, spot) or has_corner(result.1, spot))
  }

  if whole.width * hole.height >= whole.height * hole.width {
    at = where_to_cut(whole.width, hole.x - whole.x, hole.width)
    (Rect { ..whole, width: at }, Rect { ..whole, x: whole.x + at, width: whole.width - at })
  } else {
    at = where_to_cut(whole.height, hole.y - whole.y, hole.height)
    (Rect { ..whole, height: at }, Rect { ..whole, y: whole.y + at, height: whole.height - at })
  }
}

// A cut at a hole's edge leaves the fewest pieces. But cutting there for each of a long run of
// small holes would make a tree as deep as the run is long, so a much longer side is halved
// instead.
fn where_to_cut(length: Int, hole_start: Int, hole_length: Int) -> Int {
  if length > 32 * hole_length { return length / 2 }
  hole_end = hole_start + hole_length
  if hole_start > length - hole_end { hole_start } else { hole_end }
}
