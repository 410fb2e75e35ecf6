// The cells that captions have taken, and what searches have learned of the room among them.
// search.stet says how it's used.

import ./geometry { Extent, Rect }
import ./obstacles { Obstacles }
import ./rects { encloses, is_in_largest_grid, share_cells }
import ./search { Search }
import ./spots { Corners, Obstacle, Spot, has_size }
import ./vacancies { Vacancies }

// Each size's vacancies may take a few hundred kilobytes. Past this many sizes, they're forgotten
// and learned again, which changes no answer.
const most_sizes_remembered = 4096

// Cells are never given back, so a spot that was once blocked stays blocked.
pub type Crowd {
  pub readonly grid: Rect,
  taken: Obstacles,
  vacancies: Map<Extent, Vacancies> = Map(),
}
  claim is_in_largest_grid(@grid)
  claim every size, open in @vacancies {
    every spot: Spot {
      if has_size(spot, size) and encloses(@grid, spot) and not @taken.blocks(spot) {
        open.has(spot)
      }
    }
  }

pub spec fn Crowd.blocks(self, spot: Spot) -> Bool { @taken.blocks(spot) }

// Whether two crowds have the same captions, whatever each has learned.
pub spec fn Crowd.is_same_as(self, other: Crowd) -> Bool {
  @grid == other.grid and @taken == other.taken
}

internal fn Crowd.new(grid: Rect) -> Crowd {
  proved require is_in_largest_grid(grid)
  claim result.grid == grid and every spot: Spot { not result.blocks(spot) }

  Crowd { grid, taken: Obstacles.new(grid) }
}

internal fn Crowd.add(edit self, obstacle: Obstacle) {
  proved require is_in_largest_grid(obstacle)
  claim never panics except ["deep recursion"]
  claim terminates
  claim @grid == old @grid
  claim every spot: Spot {
    @blocks(spot) == ((old self).blocks(spot) or share_cells(obstacle, spot))
  }

  @taken.add(obstacle)
}

// Returns any one of the obstacles that share a cell with a spot, or none if none does.
internal fn Crowd.in_the_way_of(self, spot: Spot) -> Obstacle? {
  proved require is_in_largest_grid(spot)
  claim never panics except ["deep recursion"]
  claim terminates
  claim (result is not none) == @blocks(spot)
  claim if result is some(obstacle) {
    is_in_largest_grid(obstacle) and share_cells(obstacle, spot) and every other: Spot {
      if share_cells(obstacle, other) { @blocks(other) }
    }
  }

  @taken.in_the_way_of(spot)
}

// Looks for a better spot than the search has, among some corners.
internal fn Crowd.improve(edit self, edit search: Search, corners: Corners) {
  proved require search.can_try(corners) and corners.keep_within(@grid, search.size)
  claim never panics except ["deep recursion"]
  claim terminates
  claim @is_same_as(old self)
  claim search.follows(old search, corners, @taken)
  claim every spot: Spot {
    if has_size(spot, search.size) and corners.has(spot) and not @blocks(spot) {
      search.is_past(spot)
    }
  }

  size = search.size
  if @vacancies.size == most_sizes_remembered and not @vacancies.has(size) { @vacancies.clear() }
  edit open = @vacancies.get_or_insert(size, Vacancies.new(Corners.within(@grid, size)))
  open.improve(edit search, corners, @taken)
}
