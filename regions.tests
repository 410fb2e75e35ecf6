import random
import ./src/generators { any_curve, any_scale }
import ./src/plain {
  answers_by_trying, best_label, cells_of, is_covered_by, is_outline_of, likely_spots, spots_in,
}

test "a disk's folders get regions, and a tiny file gets a cell to stand for it" {
  map = Layout.new(4, 4, Span { start: 0, end: 1600 }, [
    Range { start: 0, end: 1200 },
    Range { start: 0, end: 400, parent: 0 },
    Range { start: 1195, end: 1200, parent: 0 },
  ])

  [folder, file] = map.regions else panic("there should be two regions")
  expect folder.range == 0 and folder.steps == Span { start: 0, end: 12 }
  expect folder.outline.map(point => (point.x, point.y))
    == [(0, 0), (2, 0), (2, 2), (4, 2), (4, 4), (0, 4)]
  expect folder.label == Rect { x: 0, y: 2, width: 4, height: 2 }
  expect file.range == 1 and file.label == Rect { x: 0, y: 0, width: 2, height: 2 }
  expect map.small_ranges == [SmallRange { range: 2, cell: Cell { x: 3, y: 2 } }]
}

test "a tiny or empty range at its parent's edge isn't shown next door" {
  // The boundary between the two parents is near the middle of a cell.
  edge = each(46, 50, 54, 55)
  map = Layout.new(10, 1, Span { start: 0, end: 100 }, [
    Range { start: 0, end: edge },
    Range { start: edge, end: 100 },
    Range { start: edge - 1, end: edge, parent: 0 },
    Range { start: edge, end: edge, parent: 0 },
    Range { start: edge, end: edge, parent: 3 },
    Range { start: edge, end: edge, parent: 1 },
    Range { start: edge, end: edge + 1, parent: 1 },
    Range { start: 100, end: 100 },
  ])

  expect map.small_ranges.map(small => small.cell.x) == [4, 4, 4, 5, 5, 9]
}

test "a small range that straddles two cells gets the one with its middle" {
  (start, end, x) = each((18, 27, 2), (13, 22, 1), (19, 21, 2), (18, 21, 1))
  map = Layout.new(10, 1, Span { start: 0, end: 100 }, [
    Range { start, end },
    Range { start, end, parent: 0 },
  ])

  expect map.small_ranges.map(small => small.cell.x) == [x, x]
}

test "there needn't be any ranges" {
  map = Layout.new(3, 2, Span { start: 0, end: 1 }, [])
  expect map.regions.is_empty() and map.small_ranges.is_empty()
}

test "bad input is refused" {
  whole = Span { start: 0, end: 9 }
  expect Layout.new(0, 4, whole, []) fails BadGrid { width: 0, height: 4 }
  expect Layout.new(4, 4, Span { start: 3, end: 3 }, []) fails BadSequence { .. }
  expect Layout.new(4, 4, Span { start: -1, end: Int.max_value() }, []) fails BadSequence { .. }
  expect Layout.new(4, 4, whole, [Range { start: 0, end: 10 }]) fails BadRange.outside_sequence(0)
  expect Layout.new(4, 4, whole, [
    Range { start: 0, end: 5 },
    Range { start: 4, end: 9 },
  ]) fails BadRange.overlap(0, 1)
}

test "a bad grid or sequence is put in words" {
  expect "{BadGrid { width: 0, height: 4 }}"
    == "a grid can't be 0 by 4, since each side has to be from 1 to 2147483647 cells"
  expect "{BadSequence { sequence: Span { start: 5, end: 3 } }}"
    == "a sequence can't run from 5 to 3, since its size has to be from 1 to 9223372036854775807"
}

test "any input is laid out or refused, without a panic" (
  width: Int,
  height: Int,
  sequence: Span,
  given: List<Range>,
) {
  map = Layout.new(width, height, sequence, given) catch _ { return }
  expect map.regions.size + map.small_ranges.size == given.size
}

// Cuts a span at random, and makes ranges of most of the pieces, in any order, and so on down.
fn add_random_ranges(
  edit all: List<Range>,
  edit rng: random.Rng,
  span: Span,
  parent: Int?,
  levels: Int,
) {
  if levels == 0 { return }
  cuts = (
    List.filled_by(rng.below(5), _ => span.start + rng.below(span.size() + 1))
      + [span.start, span.end]
  ).sorted()
  var pieces =
    List.filled_by(cuts.size - 1, i => Range { start: cuts[i], end: cuts[i + 1], parent })
  rng.shuffle(edit pieces)
  for piece in pieces {
    if rng.below(5) == 0 { continue }
    all.push(piece)
    add_random_ranges(edit all, edit rng, piece.span(), all.size - 1, levels - 1)
  }
}

type Side = Int where 1 <= it <= 14
data Sample { sequence: Span, given: List<Range>, map: Layout }

// The sequence may have fewer positions than the grid has cells, or many more.
fn sample(width: Int, height: Int, seed: u64) -> Sample {
  var rng = random.new(seed), given = List<Range>()
  start = rng.below(200) - 100
  sequence = Span { start, end: start + 1 + rng.below((width * height) << rng.below(5)) }
  add_random_ranges(edit given, edit rng, sequence, none, 3)
  Sample { sequence, given, map: Layout.new(width, height, sequence, given) }
}

// A range's cells, which are none if it has no region.
fn Sample.cells(self, range: Int) -> List<Cell> {
  region = @map.regions.first_where(region => region.range == range) else return []
  cells_of(@map.curve, region.steps)
}

fn is_connected(cells: [Cell]) -> Bool {
  var unreached = Set.of(cells[1..]), frontier = copy cells[..1]
  while frontier.pop() is some(Cell { x, y }) {
    for next in [
      Cell { x: x - 1, y },
      Cell { x: x + 1, y },
      Cell { x, y: y - 1 },
      Cell { x, y: y + 1 },
    ] {
      if unreached.has(next) {
        _ = unreached.swap_remove(next)
        frontier.push(next)
      }
    }
  }

  unreached.is_empty()
}

test "a region is one piece, inside its parent and apart from its siblings" (
  width: Side,
  height: Side,
  seed: u64,
) {
  case = sample(width, height, seed)
  for region in case.map.regions {
    cells = case.cells(region.range)
    expect is_connected(cells)
    expect is_outline_of(region.outline, cells)
    expect region.label == best_label(cells)

    parent = case.given[region.range].parent
    if parent is some(index) { expect Set.of(case.cells(index)).has_all(Set.of(cells)) }
    for i, other in case.given[..region.range] {
      if other.parent == parent { expect not case.cells(i).any(cell => cells.has(cell)) }
    }
  }
}

test "each range gets its share, or else a cell in the regions around it" (
  width: Side,
  height: Side,
  seed: u64,
) {
  case = sample(width, height, seed)
  length = case.sequence.size()
  all = List.filled_by(case.given.size, i => i)
  is_small = all.map(i => case.given[i].span().size() * width * height < length)
  expect case.map.regions.map(region => region.range) == all.filter(i => not is_small[i])
  expect case.map.small_ranges.map(small => small.range) == all.filter(i => is_small[i])

  for region in case.map.regions {
    exact = case.given[region.range].span().size() * width * height
    expect (region.steps.size() * length - exact).abs() < length
  }

  for small in case.map.small_ranges {
    var ancestor = case.given[small.range].parent
    while ancestor is some(i) {
      expect is_small[i] or case.cells(i).has(small.cell)
      ancestor = case.given[i].parent
    }
  }
}

test "a small range has the cell of its middle, or of the nearest position if it's empty" (
  width: Side,
  height: Side,
  seed: u64,
) {
  case = sample(width, height, seed)
  for small in case.map.small_ranges {
    expect case.map.cell_of(case.standing_for(small.range)) == small.cell
  }
}

// The position whose cell should stand for a small range, as README.md words it.
fn Sample.standing_for(self, index: Int) -> Int {
  Range { start, end, parent } = @given[index]
  if start < end { return Int((i128(start) + end).floor_div(2)) }
  if parent is some(i) and @given[i].start == @given[i].end { return @standing_for(i) }
  around = parent.map(i => @given[i].span()) else @sequence
  if start == around.end { start - 1 } else { start }
}

fn Sample.all_cells(self) -> List<Cell> {
  cells_of(@map.curve, Span { start: 0, end: @map.curve.cell_count() })
}

fn Sample.shown_at(self, cell: Cell) -> Span {
  @map.positions_at(cell) else panic("a cell shows nothing")
}

test "a position's cell shows it, and is in each region whose range has it" (
  width: Side,
  height: Side,
  seed: u64,
) {
  case = sample(width, height, seed)
  for position in case.sequence.start..case.sequence.end {
    cell = case.map.cell_of(position) else panic("a position has no cell")
    expect case.shown_at(cell).has(position)
    step = case.map.curve.step_at(cell) else panic("a cell has no step")
    for region in case.map.regions {
      if case.given[region.range].span().has(position) { expect region.steps.has(step) }
    }
  }
}

test "a cell is owned by the innermost region that has it" (width: Side, height: Side, seed: u64) {
  case = sample(width, height, seed)
  for step, cell in case.all_cells() {
    expect case.map.range_at(cell)
      == case.map.regions.last_where(region => region.steps.has(step))?.range
  }
}

test "a selection's rectangles hold the cells that show any of it" (
  width: Side,
  height: Side,
  seed: u64,
  a: i8,
  size: u8,
) {
  case = sample(width, height, seed)
  selection = Span { start: a, end: Int(a) + size }
  rects = case.map.rects_of(selection)
  for cell in case.all_cells() {
    shown = case.shown_at(cell)
    is_selected = max(shown.start, selection.start) < min(shown.end, selection.end)
    expect rects.count(rect => rect.has(cell)) == Int(is_selected)
  }
}

test "a position that has several cells maps to the first" {
  map = Layout.new(6, 1, Span { start: 10, end: 12 }, [])
  expect map.cell_of(11) == Cell { x: 3, y: 0 }
  expect map.rects_of(Span { start: 11, end: 12 }) == [Rect { x: 3, y: 0, width: 3, height: 1 }]
}

test "nothing is found outside the grid or the sequence" {
  map = Layout.new(3, 2, Span { start: 0, end: 60 }, [Range { start: 0, end: 60 }])
  expect map.cell_of(each(-1, 60, Int.min_value(), Int.max_value())) is none
  outside = each(Cell { x: 3, y: 0 }, Cell { x: 0, y: -1 })
  expect map.positions_at(outside) is none and map.range_at(outside) is none
  expect map.rects_of(Span { start: 60, end: Int.max_value() }).is_empty()
  expect map.rects_of(Span { start: 9, end: 3 }).is_empty()
}

// A sequence of any size, anywhere among the Ints, in which many ranges are tiny and are at their
// parent's edge.
fn large_sample(width: Int, height: Int, edit rng: random.Rng) -> Sample {
  size = any_scale(edit rng, Int.max_value())
  room = Int.max_value() - size
  start = [0, Int.min_value(), room, rng.below(room + 1), -size / 2][rng.below(5)]
  sequence = Span { start, end: start + size }

  var given = List<Range>()
  add_lopsided_ranges(edit given, edit rng, sequence, none, 3)
  Sample { sequence, given, map: Layout.new(width, height, sequence, given) }
}

fn add_lopsided_ranges(
  edit all: List<Range>,
  edit rng: random.Rng,
  span: Span,
  parent: Int?,
  levels: Int,
) {
  if levels == 0 { return }
  var cuts: List<Int> = [span.start, span.end]
  for _ in 0..rng.below(5) {
    offset = if span.size() == 0 { 0 } else { any_scale(edit rng, span.size()) }
    cuts.push(if rng.below(2) == 0 { span.start + offset } else { span.end - offset })
  }

  cuts.sort()
  for i in reverse 1..cuts.size {
    if rng.below(5) == 0 { continue }
    piece = Range { start: cuts[i - 1], end: cuts[i], parent }
    all.push(piece)
    add_lopsided_ranges(edit all, edit rng, piece.span(), all.size - 1, levels - 1)
  }
}

// A large sample on a small grid, where ranges compete for cells, or on a grid of any size.
fn large_sample_on_any_grid(seed: u64) -> Sample {
  var rng = random.new(seed)
  curve = each(Curve.new(1 + rng.below(14), 1 + rng.below(14)), any_curve(edit rng))
  large_sample(curve.width, curve.height, edit rng)
}

fn Sample.step_of(self, position: Int) -> Int {
  cell = @map.cell_of(position) else panic("a position has no cell")
  @map.curve.step_at(cell) else panic("a cell has no step")
}

test "in a sequence of any size, a range's cells are in the regions around it" (seed: u64) {
  case = large_sample_on_any_grid(seed)
  for region in case.map.regions {
    range = case.given[region.range]
    for position in [range.start, range.end - 1] {
      expect region.steps.has(case.step_of(position))
      expect case.map.cell_of(position) is some(cell) and case.shown_at(cell).has(position)
    }
  }

  for small in case.map.small_ranges {
    position = case.standing_for(small.range)
    expect case.map.cell_of(position) == small.cell
    var ancestor = case.given[small.range].parent
    while ancestor is some(i) {
      if case.map.regions.first_where(region => region.range == i) is some(region) {
        expect region.steps.has(case.step_of(position))
      }

      ancestor = case.given[i].parent
    }
  }
}

test "in a sequence of any size, the owner changes right at a region's ends" (seed: u64) {
  case = large_sample_on_any_grid(seed)
  for Region { steps, .. } in case.map.regions {
    for step in [steps.start - 1, steps.start, steps.end - 1, steps.end] {
      cell = case.map.curve.cell_at(step) else continue
      expect case.map.range_at(cell)
        == case.map.regions.last_where(region => region.steps.has(step))?.range
    }
  }
}

test "in a sequence of any size, selecting a range selects its region" (seed: u64) {
  case = large_sample_on_any_grid(seed)
  for region in case.map.regions {
    expect case.map.rects_of(case.given[region.range].span())
      == case.map.curve.rects_of(region.steps)
  }
}

// Requests for any of the ranges. Their sizes run from one cell to a little more than the label.
fn Sample.any_requests(self, count: Int, edit rng: random.Rng) -> List<Request> {
  if @given.is_empty() { return [] }
  List.filled_by(count, _ => {
    range = rng.below(@given.size)
    label = @map.regions.first_where(region => region.range == range)?.label
    (width, height) = (label?.width else 1, label?.height else 1)
    sizes = List.filled_by(1 + rng.below(3), _ => Extent {
      width: any_side(edit rng, width + width / 4 + 1),
      height: any_side(edit rng, height + height / 4 + 1),
    })

    Request { range, sizes }
  })
}

fn any_side(edit rng: random.Rng, limit: Int) -> Int {
  if rng.below(3) == 0 { any_scale(edit rng, limit) } else { 1 + rng.below(limit) }
}

// Gives most of the requests an old place, on or beside their region's label. Most of those have
// one of their own request's sizes.
fn Sample.with_any_old_places(self, requests: [Request], edit rng: random.Rng) -> List<Request> {
  requests.map(request => {
    if rng.below(4) == 0 { return request }
    sizes = if rng.below(8) == 0 { requests[rng.below(requests.size)].sizes } else { request.sizes }
    Extent { width, height } = sizes[rng.below(sizes.size)]
    label = @map.regions.first_where(region => region.range == request.range)?.label
      else Rect { x: 0, y: 0, width: @map.curve.width, height: @map.curve.height }
    x = any_start(edit rng, label.x, label.x + label.width - width)
    y = any_start(edit rng, label.y, label.y + label.height - height)
    Request { ..request, old_place: Rect { x, y, width, height } }
  })
}

// A number between two others, or now and then one that's just outside them.
fn any_start(edit rng: random.Rng, a: Int, b: Int) -> Int {
  if rng.below(4) == 0 {
    return if rng.below(2) == 0 { min(a, b) - 1 } else { max(a, b) + 1 }
  }

  min(a, b) + rng.below((a - b).abs() + 1)
}

test "captions go where trying every cell puts them" (width: Side, height: Side, seed: u64) {
  var rng = random.new(seed)
  case = sample(width, height, seed)
  fresh = case.any_requests(30, edit rng)
  requests = if each(false, true) { case.with_any_old_places(fresh, edit rng) } else { fresh }
  gap = each(0, 1, 2 + rng.below(12))
  expect case.map.place_captions(requests, gap)
    == answers_by_trying(case.map, requests, gap, (region, size, _) => {
      spots_in(case.cells(region.range), size)
    })
}

test "on a grid of any size, captions go where trying every likely spot puts them" (seed: u64) {
  var rng = random.new(seed)
  curve = any_curve(edit rng)
  case = large_sample(curve.width, curve.height, edit rng)
  fresh = case.any_requests(6, edit rng)
  requests = if each(false, true) { case.with_any_old_places(fresh, edit rng) } else { fresh }
  gap = any_scale(edit rng, max(curve.width, curve.height)) - 1
  expect case.map.place_captions(requests, gap)
    == answers_by_trying(case.map, requests, gap, (region, size, placed) => {
      rects = curve.rects_of(region.steps)
      likely_spots(region, size, placed, gap).filter(spot => is_covered_by(spot, rects))
    })
}

test "adding requests at the end changes no earlier answer" (width: Side, height: Side, seed: u64) {
  var rng = random.new(seed)
  case = sample(width, height, seed)
  fresh = case.any_requests(20, edit rng)
  requests = if each(false, true) { case.with_any_old_places(fresh, edit rng) } else { fresh }
  (gap, count) = (rng.below(3), rng.below(requests.size + 1))
  expect case.map.place_captions(requests[..count], gap)
    == case.map.place_captions(requests, gap)[..count]
}

test "asking again from the places that were given changes no answer" (
  width: Side,
  height: Side,
  seed: u64,
) {
  var rng = random.new(seed)
  case = sample(width, height, seed)
  fresh = case.any_requests(20, edit rng)
  var requests = if each(false, true) { case.with_any_old_places(fresh, edit rng) } else { fresh }
  gap = rng.below(3)
  answers = case.map.place_captions(requests, gap)
  for i, answer in answers {
    if answer is :placed(caption) { requests[i].old_place = caption.rect }
  }

  expect case.map.place_captions(requests, gap) == answers
}

test "any requests are answered or refused, without a panic" (requests: List<Request>, gap: Int) {
  map = Layout.new(5, 3, Span { start: 0, end: 9 }, [Range { start: 1, end: 9 }])
  answers = map.place_captions(requests, gap) catch _ { return }
  expect answers.size == requests.size
}
