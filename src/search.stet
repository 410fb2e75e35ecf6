// The search for the free spot of one size that's nearest to the center of a label.
//
// It never tries spots one by one. It keeps them as rectangles of top left corners (spots.stet),
// and tries only the best spot of each (candidates.stet). If an obstacle is in that spot's way, all
// the corners that it blocks are ruled out at once. So the time depends on how much is in the way,
// and not on how many cells there are.
//
// There are two kinds of obstacle, and each has an owner:
// - A `Room` (room.stet) has the walls around one region. It lasts for one request.
// - The `Crowd` (crowd.stet) has the captions so far, in a tree (obstacles.stet). It lasts for the
//   whole call.
//
// `Room.best_spot` leads the search. It takes corners from a queue (queue.stet), best first, and
// looks past walls and large captions itself. That's all that most of an ordinary map needs.
// Corners that have no wall in them, but may have many captions, go to `Crowd.improve`. That
// searches the size's `Vacancies` (vacancies.stet), which remember what every earlier search has
// ruled out.
//
// Both write what they find in one `Search`, and skip any corners that can't beat it. So a free
// spot is always either in the queue or no better than the search's best, which is why that's the
// answer once the queue has nothing better.

import ./candidates { Candidates, comes_first, is_better_spot }
import ./geometry { Extent, Rect }
import ./obstacles { Obstacles }
import ./rects { is_in_largest_grid, max_side }
import ./spots { Corners, Spot }

// What's being looked for, and the best free spot that's been found so far.
pub data Search { size: Extent, label: Rect, best: Candidates? = none }

// Whether a search can be made among some corners, and what it has found is ranked by its label.
pub spec fn Search.can_try(self, corners: Corners) -> Bool {
  is_in_largest_grid(corners.cells)
    and is_in_largest_grid(@label)
    and 1 <= @size.width <= max_side - (corners.cells.x + corners.cells.width - 1)
    and 1 <= @size.height <= max_side - (corners.cells.y + corners.cells.height - 1)
    and if @best is some(best) { best.has_its_best(@size, @label) }
}

// Whether a search has found this spot, or a better one.
pub spec fn Search.is_past(self, spot: Spot) -> Bool {
  @best is some(best) and not is_better_spot(spot, best.spot, @label)
}

// Whether a search is as it was, or else has found a better spot that's free and among the corners.
pub spec fn Search.follows(self, before: Search, corners: Corners, taken: Obstacles) -> Bool {
  @size == before.size
    and @label == before.label
    and (@best == before.best
      or (@best is some(best)
        and best.has_its_best(@size, @label)
        and corners.has(best.spot)
        and not taken.blocks(best.spot)
        and not before.is_past(best.spot)))
}

// Whether the best of some candidates would beat what's been found.
pub fn Search.could_use(self, candidates: Candidates) -> Bool {
  if @best is some(best) { comes_first(candidates, best) } else { true }
}
