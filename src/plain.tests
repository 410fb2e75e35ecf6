// Slow, obvious versions for the tests to compare with. They work cell by cell, or for a region
// that has too many cells, patch by patch.

import ./captions { Answer, Caption, Request }
import ./curve { Curve }
import ./geometry { Cell, Extent, Point, Rect, Span }
import ./layout { Layout }
import ./region { Region }

// A range's region, or none if it's a small range.
pub fn region_of(map: Layout, range: Int) -> read Region? {
  map.regions.first_where(region => region.range == range)
}

// The last range whose region has a step, which is the innermost.
pub fn owner_of(map: Layout, step: Int) -> Int? {
  map.regions.last_where(region => region.steps.has(step))?.range
}

pub fn cells_of(curve: Curve, steps: Span) -> List<Cell> {
  List.filled_by(steps.size(), i => curve.cell_at(steps.start + i) else panic("a step has no cell"))
}

// Every side that has one of the cells on its right and none on its left, as the points at its
// ends.
fn border_sides(cells: [Cell]) -> Set<(Point, Point)> {
  inside = Set.of(cells)
  var sides = Set<(Point, Point)>()
  for Cell { x, y } in cells {
    (top_left, top_right) = (Point { x, y }, Point { x: x + 1, y })
    (bottom_left, bottom_right) = (Point { x, y: y + 1 }, Point { x: x + 1, y: y + 1 })
    if not inside.has(Cell { x, y: y - 1 }) { sides.add((top_left, top_right)) }
    if not inside.has(Cell { x: x + 1, y }) { sides.add((top_right, bottom_right)) }
    if not inside.has(Cell { x, y: y + 1 }) { sides.add((bottom_right, bottom_left)) }
    if not inside.has(Cell { x: x - 1, y }) { sides.add((bottom_left, top_left)) }
  }

  sides
}

// Whether an outline goes clockwise along the whole border of the cells, from its top left, turns
// at each of its points, and never comes to a point twice.
pub fn is_outline_of(outline: [Point], cells: [Cell]) -> Bool {
  var sides = Set<(Point, Point)>(), passed = Set<Point>()
  for i, from in outline {
    (to, after) = (outline[(i + 1) % outline.size], outline[(i + 2) % outline.size])
    if (from.x == to.x) == (from.y == to.y) or (from.x == to.x) == (to.x == after.x) {
      return false
    }

    var at = from
    while at != to {
      if passed.has(at) { return false }
      passed.add(at)
      next = Point { x: at.x + (to.x - at.x).sign(), y: at.y + (to.y - at.y).sign() }
      sides.add((at, next))
      at = next
    }
  }

  sides == border_sides(cells) and outline.first() == outline.min_by(point => (point.y, point.x))
}

// Tries every rectangle that fits in the cells. Of the largest, it takes the widest, then the
// highest, and then the leftmost.
pub fn best_label(cells: [Cell]) -> Rect? {
  inside = Set.of(cells)
  var fitting = List<Rect>()
  for Cell { x, y } in cells {
    var height = 1, room = cells.size
    while room > 0 {
      var width = 0
      while width < room and inside.has(Cell { x: x + width, y: y + height - 1 }) { width += 1 }
      fitting.push(Rect { x, y, width, height })
      room = width
      height += 1
    }
  }

  fitting.min_by(label_rank)
}

fn label_rank(rect: Rect) -> (Int, Int, Int, Int) {
  (-rect.width * rect.height, -rect.width, rect.y, rect.x)
}

// A shape, cut along every line where one of its rectangles has a side. Each piece is a patch, and
// is written as a cell whose x and y count the lines.
data Patches { xs: List<Int>, ys: List<Int>, filled: List<Cell> }

fn Patches.new(rects: [Rect]) -> Patches {
  xs = Set.of(rects.flat_map(rect => [rect.x, rect.x + rect.width])).keys().sorted()
  ys = Set.of(rects.flat_map(rect => [rect.y, rect.y + rect.height])).keys().sorted()
  var filled = List<Cell>()
  for row, y in ys {
    in_row = rects.filter(rect => rect.y <= y < rect.y + rect.height)
    for column, x in xs {
      if in_row.any(rect => rect.has(Cell { x, y })) { filled.push(Cell { x: column, y: row }) }
    }
  }

  Patches { xs, ys, filled }
}

// The same as `is_outline_of`, for a shape of any size.
pub fn is_outline_of_rects(outline: [Point], rects: [Rect]) -> Bool {
  Patches { xs, ys, filled } = Patches.new(rects)
  on_lines = outline.filter_map(point => Point { x: try xs.find(point.x), y: try ys.find(point.y) })
  on_lines.size == outline.size and is_outline_of(on_lines, filled)
}

// The same as `best_label`, for a shape of any size. Between every two rows, it tries each run of
// columns that are filled all the way down.
pub fn best_label_of_rects(rects: [Rect]) -> Rect? {
  Patches { xs, ys, filled } = Patches.new(rects)
  inside = Set.of(filled)
  var fitting = List<Rect>()
  for top, y in ys {
    var columns = List.filled_by(xs.size, column => column)
    for row in top..ys.size - 1 {
      columns.retain(column => inside.has(Cell { x: column, y: row }))
      var first = 0
      for at, column in columns {
        if columns.get(at + 1) == column + 1 { continue }
        x = xs[columns[first]]
        fitting.push(Rect { x, y, width: xs[column + 1] - x, height: ys[row + 1] - y })
        first = at + 1
      }
    }
  }

  fitting.min_by(label_rank)
}

// Every rectangle of a size that's wholly among some cells.
pub fn spots_in(cells: [Cell], size: Extent) -> List<Rect> {
  cells
    .map(cell => Rect { x: cell.x, y: cell.y, width: size.width, height: size.height })
    .filter(spot => cells.count(cell => spot.has(cell)) == i128(size.width) * size.height)
}

// The spot whose center is nearest to the label's, then the highest, and then the leftmost.
pub fn nearest_spot(spots: [Rect], label: Rect) -> Rect? {
  spots.min_by(spot => {
    across = i128(spot.x + (spot.x + spot.width)) - (label.x + (label.x + label.width))
    down = i128(spot.y + (spot.y + spot.height)) - (label.y + (label.y + label.height))
    (across * across + down * down, spot.y, spot.x)
  })
}

// Whether at least `gap` whole columns, or whole rows, lie between two rectangles.
pub fn keep_the_gap(a: Rect, b: Rect, gap: Int) -> Bool {
  columns = max(a.x, b.x) - min(a.x + a.width, b.x + b.width)
  rows = max(a.y, b.y) - min(a.y + a.height, b.y + b.height)
  columns >= gap or rows >= gap
}

// The caption that a request has if it keeps its old place.
fn kept_caption(map: Layout, request: Request, placed: [Rect], gap: Int) -> Caption? {
  rect = try request.old_place
  size =
    try request.sizes.find_where(size => size.width == rect.width and size.height == rect.height)
  region = try region_of(map, request.range)
  if not is_covered_by(rect, map.curve.rects_of(region.steps)) { return none }
  if placed.all(other => keep_the_gap(rect, other, gap)) { Caption { rect, size } } else { none }
}

// Answers requests that don't keep their old places by trying every spot that `spots_of` lists.
// That's given the region, the size and the captions so far.
pub fn answers_by_trying(
  map: Layout,
  requests: [Request],
  gap: Int,
  spots_of: fn(Region, Extent, [Rect]) -> List<Rect>,
) -> List<Answer> {
  var answers = List<Answer>(), placed = List<Rect>()
  for request in requests {
    if kept_caption(map, request, placed, gap) is some(caption) {
      answers.push(:placed(caption))
      placed.push(caption.rect)
      continue
    }

    var answer = Answer.no_region
    if region_of(map, request.range) is some(region) {
      answer = :too_large
      for i, size in request.sizes {
        spots = spots_of(region, size, placed)
        if not spots.is_empty() { answer = :crowded_out }
        free = spots.filter(spot => placed.all(other => keep_the_gap(spot, other, gap)))
        rect = nearest_spot(free, region.label) else continue
        answer = :placed(Caption { rect, size: i })
        placed.push(rect)
        break
      }
    }

    answers.push(answer)
  }

  answers
}

// For a region that has too many cells, the spots that could be the best. Along each axis, such a
// spot is centered on the label, or else it's stopped by an edge or by the gap around a caption.
pub fn likely_spots(region: Region, size: Extent, placed: [Rect], gap: Int) -> List<Rect> {
  label = region.label
  xs = likely_starts(
    size.width,
    Span { start: label.x, end: label.x + label.width },
    region.outline.map(point => point.x)
      + placed.flat_map(rect => [rect.x - gap, rect.x + rect.width + gap]),
  )

  ys = likely_starts(
    size.height,
    Span { start: label.y, end: label.y + label.height },
    region.outline.map(point => point.y)
      + placed.flat_map(rect => [rect.y - gap, rect.y + rect.height + gap]),
  )

  xs.flat_map(x => ys.map(y => Rect { x, y, width: size.width, height: size.height }))
}

fn likely_starts(length: Int, label: Span, edges: [Int]) -> List<Int> {
  centered = (label.start + label.end - length) / 2
  Set.of(edges.flat_map(edge => [edge, edge - length]) + [centered - 1, centered, centered + 1])
    .keys()
}

// Whether some rectangles that don't overlap cover all of a spot.
pub fn is_covered_by(spot: Rect, rects: [Rect]) -> Bool {
  spot.width * spot.height == rects.sum(rect => {
    max(0, min(spot.x + spot.width, rect.x + rect.width) - max(spot.x, rect.x))
      * max(0, min(spot.y + spot.height, rect.y + rect.height) - max(spot.y, rect.y))
  })
}

// If two rectangles have any cells in common, this is the top left one.
pub fn share_a_cell(a: Rect, b: Rect) -> Bool {
  cell = Cell { x: max(a.x, b.x), y: max(a.y, b.y) }
  a.has(cell) and b.has(cell)
}
