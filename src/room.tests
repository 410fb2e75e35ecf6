import random
import ./generators { any_rect, any_scale, any_stretch }
import ./plain { cells_of, nearest_spot, share_a_cell, spots_in }
import ./region { trace_region }

fn crowd_of(curve: Curve, rects: [Rect]) -> Crowd {
  var crowd = Crowd.new(curve.grid())
  for rect in rects { crowd.add(rect) }
  crowd
}

test "of spots that are as near, the highest wins, and then the leftmost" {
  curve = Curve.new(4, 4)
  room = Room.new(curve, Span { start: 0, end: 16 }, Rect { x: 0, y: 0, width: 4, height: 4 })
  var taken = List<Rect>(), crowd = crowd_of(curve, [])
  while room.best_spot(Extent { width: 1, height: 1 }, edit crowd) is some(spot) {
    crowd.add(spot)
    taken.push(spot)
  }

  expect taken.map(spot => "{spot.x}{spot.y}").join(" ")
    == "11 21 12 22 10 20 01 31 02 32 13 23 00 30 03 33"
}

test "distances that a float would round to a tie are told apart" {
  side = (1 << 31) - 1
  (curve, middle, far) = (Curve.new(side, side), side / 2, 1_000_000_000)
  grid = Rect { x: 0, y: 0, width: side, height: side }
  room = Room.new(curve, Span { start: 0, end: side * side }, grid)

  // Only the row that's `far` below the middle is free, and the one as far above it but for its
  // middle cell.
  var crowd = crowd_of(curve, [
    Rect { ..grid, height: middle - far },
    Rect { x: middle, y: middle - far, width: 1, height: 1 },
    Rect { ..grid, y: middle - far + 1, height: 2 * far - 1 },
    Rect { ..grid, y: middle + far + 1, height: middle - far },
  ])

  expect room.best_spot(Extent { width: 1, height: 1 }, edit crowd)
    == Rect { x: middle, y: middle + far, width: 1, height: 1 }
}

type Side = Int where 1 <= it <= 16

test "the best spot is the one that trying every cell finds" (
  width: Side,
  height: Side,
  seed: u64,
) {
  var rng = random.new(seed)
  curve = Curve.new(width, height)
  steps = any_stretch(edit rng, curve)
  label = trace_region(curve, 0, steps).label
  room = Room.new(curve, steps, label)
  taken = List.filled_by(rng.below(8), _ => any_rect(edit rng, curve.grid()))
  var crowd = crowd_of(curve, taken)

  for _ in 0..8 {
    size = Extent { width: any_scale(edit rng, width), height: any_scale(edit rng, height) }
    free = spots_in(cells_of(curve, steps), size)
      .filter(spot => not taken.any(rect => share_a_cell(rect, spot)))
    expect room.best_spot(size, edit crowd) == nearest_spot(free, label)
  }
}

// These grids are large enough, beside their captions, for searches to be left to the crowd.
test "regions that share a crowd each get the spot that trying every cell finds" (seed: u64) {
  var rng = random.new(seed)
  curve = Curve.new(18 + rng.below(30), 1 + rng.below(12))
  var crowd = crowd_of(curve, []), cases = List<(Room, Extent, List<Rect>)>()
  sizes = List.filled_by(2, _ => Extent { width: 1 + rng.below(2), height: 1 + rng.below(2) })
  for _ in 0..3 {
    margin = curve.cell_count() / 3
    steps = Span { start: rng.below(margin), end: curve.cell_count() - rng.below(margin) }
    room = Room.new(curve, steps, trace_region(curve, 0, steps).label)
    for size in sizes {
      cases.push((room, size, spots_in(cells_of(curve, steps), size)))
    }
  }

  for _ in 0..150 {
    (room, size, free) = cases[rng.below(cases.size)]
    best = room.best_spot(size, edit crowd)
    expect best == nearest_spot(free, room.label)

    placed = best else continue
    crowd.add(placed)
    for edit case in cases { case.2.retain(spot => not share_a_cell(spot, placed)) }
  }
}
