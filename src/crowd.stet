// The cells that captions have taken, and what searches have learned of the room among them.

import ./geometry { Extent, Rect }
import ./obstacles { Obstacles }
import ./rects { encloses, is_in_largest_grid, share_cells }
import ./spots { Corners, Obstacle, Spot, has_size }
import ./vacancies { Search, Vacancies }

// Each size's vacancies may take a few hundred kilobytes. Past this many sizes, they're forgotten
// and learned again, which changes no answer.
const most_sizes_remembered = 4096

// Cells are never given back, so a spot that was once blocked stays blocked.
pub type Crowd {
  pub readonly grid: Rect,
  pub readonly taken: Obstacles,
  vacancies: Map<Extent, Vacancies> = Map(),
}
  claim is_in_largest_grid(@grid)
  claim every size, open in @vacancies {
    every spot: Spot {
      if has_size(spot, size) and encloses(@grid, spot) and not @taken.blocks(spot) {
        open.has(spot)
      }
    }
  }

internal fn Crowd.new(grid: Rect) -> Crowd {
  proved require is_in_largest_grid(grid)
  claim result.grid == grid and every spot: Spot { not result.taken.blocks(spot) }

  Crowd { grid, taken: Obstacles.new(grid) }
}

internal fn Crowd.add(edit self, obstacle: Obstacle) {
  proved require is_in_largest_grid(obstacle)
  claim never panics except ["deep recursion"]
  claim terminates
  claim @grid == old @grid
  claim every spot: Spot {
    @taken.blocks(spot) == ((old self).taken.blocks(spot) or share_cells(obstacle, spot))
  }

  @taken.add(obstacle)
}

// Looks for a better spot than the search has, among some corners.
internal fn Crowd.improve(edit self, edit search: Search, corners: Corners) {
  proved require search.can_try(corners) and corners.keep_within(@grid, search.size)
  claim never panics except ["deep recursion"]
  claim terminates
  claim @grid == old @grid and @taken == old @taken
  claim search.follows(old search, corners, @taken)
  claim every spot: Spot {
    if has_size(spot, search.size) and corners.has(spot) and not @taken.blocks(spot) {
      search.is_past(spot)
    }
  }

  size = search.size
  if @vacancies.size == most_sizes_remembered and not @vacancies.has(size) { @vacancies.clear() }
  edit open = @vacancies.get_or_insert(size, Vacancies.new(Corners.within(@grid, size)))
  open.improve(edit search, corners, @taken)
}
