// Finds the free spot in a region that's nearest to the center of its label.

import ./curve { Curve }
import ./geometry { Extent, Rect, Span }
import ./obstacles { Obstacles }
import ./rects { enclosing, intersection, overlap, pieces_around }

// A region, as the box around it and the walls that cover the rest of that box.
pub type Room { bounds: Rect, walls: List<Rect>, label: Rect }

// Some spots that haven't been ruled out, as the rectangle that their top left cells fill. `spot`
// is the best of them.
data Candidates { corners: Rect, spot: Rect, distance: i128 }

pub fn Room.new(curve: Curve, steps: Span, label: Rect) -> Room {
  var bounds = label
  for rect in curve.rects_of(steps) { bounds = enclosing(bounds, rect) }

  var walls = curve.rects_of(Span { start: 0, end: steps.start })
  walls.append(curve.rects_of(Span { start: steps.end, end: curve.cell_count() }))
  walls.retain(wall => overlap(wall, bounds))
  Room { bounds, walls, label }
}

// Returns the best spot of a size that's in the room and overlaps nothing that's taken.
//
// It tries the best spot that hasn't been ruled out. If something is in the way, that rules out a
// whole rectangle of others with it. So the time depends on how much is in the way, and not on how
// many cells there are.
pub fn Room.best_spot(self, size: Extent, taken: Obstacles) -> Rect? {
  if size.width > @bounds.width or size.height > @bounds.height { return none }

  var queue = Heap<Candidates>()
  everywhere = Rect {
    ..@bounds,
    width: @bounds.width - size.width + 1,
    height: @bounds.height - size.height + 1,
  }

  queue.push(Candidates.new(everywhere, size, @label), comes_first)
  while queue.pop(comes_first) is some(Candidates { corners, spot, .. }) {
    obstacle = @obstacle_to(spot, taken) else return spot
    for piece in pieces_around(corners, intersection(corners, corners_blocked_by(obstacle, size))) {
      if piece.width > 0 and piece.height > 0 {
        queue.push(Candidates.new(piece, size, @label), comes_first)
      }
    }
  }

  none
}

// Whether a size would have a spot if nothing were taken.
pub fn Room.has_spot(self, size: Extent) -> Bool {
  @best_spot(size, Obstacles.new(@bounds)) is not none
}

fn Room.obstacle_to(self, spot: Rect, taken: Obstacles) -> Rect? {
  if @walls.first_where(wall => overlap(wall, spot)) is some(wall) { return wall }
  taken.in_the_way_of(spot)
}

// The top left cells of all the spots of a size that overlap an obstacle.
fn corners_blocked_by(obstacle: Rect, size: Extent) -> Rect {
  Rect {
    x: obstacle.x - size.width + 1,
    y: obstacle.y - size.height + 1,
    width: obstacle.width + size.width - 1,
    height: obstacle.height + size.height - 1,
  }
}

fn Candidates.new(corners: Rect, size: Extent, label: Rect) -> Candidates {
  // Where a spot can't be centered exactly, rounding down settles the tie.
  x = label.x + (label.width - size.width).floor_div(2)
  y = label.y + (label.height - size.height).floor_div(2)
  spot = Rect {
    x: x.clamp(corners.x, corners.x + corners.width - 1),
    y: y.clamp(corners.y, corners.y + corners.height - 1),
    width: size.width,
    height: size.height,
  }

  Candidates { corners, spot, distance: squared_distance(spot, label) }
}

// The square of the distance between two centers. It's in half cells, so that it's a whole number.
fn squared_distance(a: Rect, b: Rect) -> i128 {
  across = i128(2 * (a.x - b.x) + a.width - b.width)
  down = i128(2 * (a.y - b.y) + a.height - b.height)
  across * across + down * down
}

fn comes_first(a: Candidates, b: Candidates) -> Bool {
  (a.distance, a.spot.y, a.spot.x) < (b.distance, b.spot.y, b.spot.x)
}
