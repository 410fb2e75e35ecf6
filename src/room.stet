// Finds the free spot in a region that's nearest to the center of its label. search.stet says how.

part proofs/room

import ./candidates { Candidates, is_better_spot }
import ./crowd { Crowd }
import ./curve { Curve }
import ./geometry { Cell, Extent, Rect, Span }
import ./queue { Queue }
import ./rects {
  encloses, enclosing, is_in_grid, is_in_largest_grid, overlap, share_cells, times_covered,
}
import ./region { is_inside }
import ./search { Search }
import ./spots { Corners, Obstacle, Spot, has_size }

// How many obstacles, across and down, a search would rather look past than leave to the crowd.
// Fewer would have the crowd remember sizes that it needn't. With 32, bench/'s deep chains take
// over four times as long, since each search looks past the same captions. No answer depends on it.
const few_obstacles = 8

// A region, as the box around it and the walls that cover the rest of that box.
pub type Room { pub readonly bounds: Rect, walls: List<Obstacle>, pub readonly label: Rect }
  claim is_in_largest_grid(@bounds) and is_in_largest_grid(@label)
  claim every wall in @walls { is_in_largest_grid(wall) }

// Whether a rectangle has the size, and is wholly inside the room.
pub spec fn Room.fits(self, spot: Spot, size: Extent) -> Bool {
  has_size(spot, size) and @holds(spot)
}

pub spec fn Room.holds(self, spot: Spot) -> Bool {
  spot.width >= 1
    and spot.height >= 1
    and encloses(@bounds, spot)
    and every wall in @walls { not share_cells(wall, spot) }
}

internal fn Room.new(curve: Curve, steps: Span, label: Rect) -> Room {
  proved require is_inside(curve, steps, label)
  claim never panics except ["deep recursion"]
  claim terminates
  claim result.label == label and is_in_grid(curve.grid(), result.bounds)
  claim every spot: Spot { result.holds(spot) == is_inside(curve, steps, spot) }

  bounds = bounds_of(curve, steps, label)
  room = Room { bounds, walls: walls_within(bounds, curve, steps), label }
  prove every spot: Spot { room.holds(spot) == is_inside(curve, steps, spot) } by {
    walls_leave_the_region(room, curve, steps, spot)
  }

  room
}

fn bounds_of(curve: Curve, steps: Span, label: Rect) -> Rect {
  proved require is_inside(curve, steps, label)
  claim never panics except ["deep recursion"]
  claim terminates
  claim is_box_around(result, curve, steps)

  rects = curve.rects_of(steps)
  prove every rect in rects { is_in_grid(curve.grid(), rect) } by {
    rects_stay_in_the_grid(curve, steps, rects, rect)
  }

  var bounds = label
  for i, rect in rects {
    invariant is_in_grid(curve.grid(), bounds)
      and every done in rects[..i] { encloses(bounds, done) }

    bounds = enclosing(bounds, rect)
  }

  bounds
}

// The path's other cells are those before the region's steps, and those after them.
fn walls_within(bounds: Rect, curve: Curve, steps: Span) -> List<Obstacle> {
  proved require is_in_grid(curve.grid(), bounds)
  claim never panics except ["deep recursion"]
  claim terminates
  claim every wall in result { is_in_largest_grid(wall) }
  claim are_walls_of(result, bounds, curve, steps)

  var walls = curve.rects_of(Span { start: 0, end: steps.start })
  walls.append(curve.rects_of(Span { start: steps.end, end: curve.cell_count() }))
  walls.retain(wall => overlap(wall, bounds))
  walls
}

// Returns the best spot of a size that's in the room and that the crowd doesn't block.
internal fn Room.best_spot(self, size: Extent, edit crowd: Crowd) -> Spot? {
  proved require size.width >= 1 and size.height >= 1 and encloses(crowd.grid, @bounds)
  claim never panics except ["deep recursion"]
  claim terminates
  claim crowd.is_same_as(old crowd)
  claim if result is some(best) { @fits(best, size) and not crowd.blocks(best) }
  claim every spot: Spot {
    if @fits(spot, size) and not crowd.blocks(spot) {
      result is some(best) and not is_better_spot(spot, best, @label)
    }
  }

  if size.width > @bounds.width or size.height > @bounds.height { return none }

  var queue = Queue.new(@bounds, size, @label), search = Search { size, label: @label }
  while queue.pop() is some(next) and search.could_use(next) {
    invariant if search.best is some(best) {
      best.has_its_best(size, @label) and @holds(best.spot) and not crowd.blocks(best.spot)
    }

    invariant every other: Spot {
      if @fits(other, size) and not crowd.blocks(other) {
        queue.has(other) or search.is_past(other)
      }
    }

    decreases queue.spot_count()

    match @move_for(next, size, crowd) {
      :accept => {
        search.best = next
        break  // It was the best in the queue.
      }
      :look_past(obstacle) => queue.add_around(next.corners, obstacle)
      :leave_to_crowd => crowd.improve(edit search, next.corners)
    }
  }

  search.best?.spot
}

// What a search does with the best candidates in its queue.
type Move = accept | look_past(Obstacle) | leave_to_crowd

// The crowd knows nothing of walls, so it's only left corners that have none.
fn Room.move_for(self, next: Candidates, size: Extent, crowd: Crowd) -> Move {
  proved require next.corners.keep_within(@bounds, size)
  proved require next.corners.has(next.spot) and has_size(next.spot, size)
  claim never panics except ["deep recursion"]
  claim terminates

  obstacle = @obstacle_to(next.spot, crowd) else return :accept
  if would_soon_fill(obstacle, next.corners, size) { return :look_past(obstacle) }
  if @wall_across(next.corners, size) is some(wall) { :look_past(wall) } else { :leave_to_crowd }
}

// Whether a few obstacles like this one would block all of some corners. Then it's quicker to look
// past them again than to remember them, and that's how most of an ordinary map is searched.
fn would_soon_fill(obstacle: Obstacle, corners: Corners, size: Extent) -> Bool {
  hole = corners.shared_with(Corners.blocked_by(obstacle, size))
  corners.cells.width <= few_obstacles * hole.cells.width
    and corners.cells.height <= few_obstacles * hole.cells.height
}

// A wall that's in the way of any of the spots among some corners.
fn Room.wall_across(self, corners: Corners, size: Extent) -> Obstacle? {
  proved require is_in_largest_grid(corners.cells) and corners.keep_within(@bounds, size)
  claim never panics
  claim if result is none {
    every spot: Spot {
      if has_size(spot, size) and corners.has(spot) { @holds(spot) }
    }
  }

  claim if result is some(wall) {
    @walls.has(wall) and share_cells(corners.cells, Corners.blocked_by(wall, size).cells)
  }

  @walls.first_where(wall => corners.meet(Corners.blocked_by(wall, size)))
}

// Whether a size would have a spot if nothing were taken.
internal fn Room.has_spot(self, size: Extent) -> Bool {
  proved require size.width >= 1 and size.height >= 1
  claim never panics
  claim terminates
  claim result == any spot: Spot { @fits(spot, size) }

  if size.width > @bounds.width or size.height > @bounds.height { return false }

  var queue = Queue.new(@bounds, size, @label)
  while queue.pop() is some(next) {
    invariant queue.is_for(@bounds, size, @label)
    invariant every spot: Spot {
      if @fits(spot, size) { queue.has(spot) }
    }

    decreases queue.spot_count()

    wall = @wall_in_the_way_of(next.spot) else return true
    queue.add_around(next.corners, wall)
  }

  false
}

// Whether a rectangle is in the room and the crowd doesn't block it. It may be anywhere, even so
// far off that its edges don't fit in an Int.
internal fn Room.is_free_spot(self, rect: Rect, crowd: Crowd) -> Bool {
  proved require rect.width >= 1 and rect.height >= 1
  claim never panics except ["deep recursion"]
  claim terminates
  claim result == (@holds(rect) and not crowd.blocks(rect))

  @bounds.x <= rect.x <= @bounds.x + @bounds.width - rect.width
    and @bounds.y <= rect.y <= @bounds.y + @bounds.height - rect.height
    and @obstacle_to(rect, crowd) is none
}

fn Room.obstacle_to(self, spot: Spot, crowd: Crowd) -> Obstacle? {
  proved require spot.width >= 1 and spot.height >= 1 and encloses(@bounds, spot)
  claim never panics except ["deep recursion"]
  claim terminates
  claim if result is none { @holds(spot) and not crowd.blocks(spot) }
  claim if result is some(obstacle) {
    is_in_largest_grid(obstacle) and share_cells(obstacle, spot) and every other: Spot {
      if share_cells(obstacle, other) { not @holds(other) or crowd.blocks(other) }
    }
  }

  @wall_in_the_way_of(spot) else crowd.in_the_way_of(spot)
}

fn Room.wall_in_the_way_of(self, spot: Spot) -> Obstacle? {
  proved require is_in_largest_grid(spot)
  claim never panics

  @walls.first_where(wall => overlap(wall, spot))
}
