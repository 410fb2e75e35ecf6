import random
import ./generators { any_rect, any_scale }
import ./plain { nearest_spot, share_a_cell }

fn Vacancies.depth(self) -> Int {
  if @parts is :pair(low, high) { 1 + max(low.depth(), high.depth()) } else { 0 }
}

fn Vacancies.best_of(
  edit self,
  corners: Rect,
  size: Extent,
  label: Rect,
  taken: Obstacles,
) -> Spot? {
  var search = Search { size, label }
  @improve(edit search, Corners { cells: corners }, taken)
  search.best?.spot
}

// Every spot of a size whose top left cell is among some corners.
fn spots_at(corners: Rect, size: Extent) -> List<Rect> {
  List.filled_by(corners.area(), i => Rect {
    x: corners.x + i % corners.width,
    y: corners.y + i / corners.width,
    width: size.width,
    height: size.height,
  })
}

test "each search finds what trying every cell does, whatever earlier ones removed" (seed: u64) {
  var rng = random.new(seed)
  grid = Rect { x: 0, y: 0, width: any_scale(edit rng, 100), height: any_scale(edit rng, 20) }
  size = Extent { width: any_scale(edit rng, 6), height: any_scale(edit rng, 6) }
  var vacancies = Vacancies.new(Corners { cells: grid })
  var taken = Obstacles.new(grid)
  var added = List<Rect>()
  for _ in 0..30 {
    corners = if rng.below(2) == 0 { grid } else { any_rect(edit rng, grid) }
    label = any_rect(edit rng, grid)
    free = spots_at(corners, size).filter(spot => not added.any(rect => share_a_cell(rect, spot)))
    best = vacancies.best_of(corners, size, label, taken)
    expect best == nearest_spot(free, label)

    rect = if rng.below(3) > 0 and best is some(spot) { spot } else { any_rect(edit rng, grid) }
    taken.add(rect)
    added.push(rect)
  }
}

test "nothing is left of a grid that a search has found full" {
  grid = Rect { x: 0, y: 0, width: 40, height: 9 }
  var vacancies = Vacancies.new(Corners { cells: grid }), taken = Obstacles.new(grid), count = 0
  while vacancies.best_of(grid, Extent { width: 1, height: 1 }, grid, taken) is some(spot) {
    taken.add(spot)
    count += 1
  }

  expect count == 360 and vacancies.parts is :empty
}

test "a crowd of dots, rows or columns on the largest grid leaves a shallow tree" {
  (width, height) = each((1, 1), (1 << 20, 1), (1, 1 << 20), (1 << 20, 1 << 20))
  grid = Rect { x: 0, y: 0, width: max_side - width + 1, height: max_side - height + 1 }
  var vacancies = Vacancies.new(Corners { cells: grid }), taken = Obstacles.new(grid)
  for _ in 0..1000 {
    spot = vacancies.best_of(grid, Extent { width, height }, grid, taken) else panic("no room")
    taken.add(spot)
  }

  expect vacancies.depth() <= 120
}
