// What `Layout.new` refuses, and the regions and small ranges that it gives.

import regions { BadGrid, BadRange, BadSequence, Cell, Layout, Range, Rect, SmallRange, Span }
import /src/plain { best_label, is_outline_of }
import ./samples { Side, sample }

test "a disk's folders get regions, and a tiny file gets a cell to stand for it" {
  map = Layout.new(4, 4, Span { start: 0, end: 1600 }, [
    Range { start: 0, end: 1200 },
    Range { start: 0, end: 400, parent: 0 },
    Range { start: 1195, end: 1200, parent: 0 },
  ])

  [folder, file] = map.regions else panic("there should be two regions")
  expect folder.range == 0 and folder.steps == Span { start: 0, end: 12 }
  expect folder.outline.map(point => (point.x, point.y))
    == [(0, 0), (2, 0), (2, 2), (4, 2), (4, 4), (0, 4)]
  expect folder.label == Rect { x: 0, y: 2, width: 4, height: 2 }
  expect file.range == 1 and file.label == Rect { x: 0, y: 0, width: 2, height: 2 }
  expect map.small_ranges == [SmallRange { range: 2, cell: Cell { x: 3, y: 2 } }]
}

test "ranges may leave gaps, whose cells have no owner" {
  map = Layout.new(5, 2, Span { start: -50, end: 50 }, [
    Range { start: -43, end: -12 },
    Range { start: 20, end: 50 },
    Range { start: 0, end: 4 },
  ])

  [first, second] = map.regions else panic("there should be two regions")
  expect first.range == 0 and first.steps == Span { start: 1, end: 4 }
  expect first.outline.map(point => (point.x, point.y))
    == [(1, 0), (2, 0), (2, 2), (0, 2), (0, 1), (1, 1)]
  expect first.label == Rect { x: 0, y: 1, width: 2, height: 1 }
  expect second.range == 1 and second.steps == Span { start: 7, end: 10 }
  expect map.small_ranges == [SmallRange { range: 2, cell: Cell { x: 2, y: 1 } }]

  expect map.range_at(Cell { x: 2, y: 1 }) is none and map.range_at(Cell { x: 0, y: 0 }) is none
  expect map.positions_at(Cell { x: 0, y: 0 }) == Span { start: -50, end: -43 }
  expect map.positions_at(Cell { x: 0, y: 1 }) == Span { start: -43, end: -30 }
}

test "a tiny or empty range at its parent's edge isn't shown next door" {
  // The boundary between the two parents is near the middle of a cell.
  edge = each(46, 50, 54, 55)
  map = Layout.new(10, 1, Span { start: 0, end: 100 }, [
    Range { start: 0, end: edge },
    Range { start: edge, end: 100 },
    Range { start: edge - 1, end: edge, parent: 0 },
    Range { start: edge, end: edge, parent: 0 },
    Range { start: edge, end: edge, parent: 3 },
    Range { start: edge, end: edge, parent: 1 },
    Range { start: edge, end: edge + 1, parent: 1 },
    Range { start: 100, end: 100 },
  ])

  expect map.small_ranges.map(small => small.cell.x) == [4, 4, 4, 5, 5, 9]
}

test "a small range that straddles two cells gets the one with its middle" {
  (start, end, x) = each((18, 27, 2), (13, 22, 1), (19, 21, 2), (18, 21, 1))
  map = Layout.new(10, 1, Span { start: 0, end: 100 }, [
    Range { start, end },
    Range { start, end, parent: 0 },
  ])

  expect map.small_ranges.map(small => small.cell.x) == [x, x]
}

test "there needn't be any ranges" {
  map = Layout.new(3, 2, Span { start: 0, end: 1 }, [])
  expect map.regions.is_empty() and map.small_ranges.is_empty()
}

test "bad input is refused" {
  whole = Span { start: 0, end: 9 }
  expect Layout.new(0, 4, whole, []) fails BadGrid { width: 0, height: 4 }
  expect Layout.new(4, 4, Span { start: 3, end: 3 }, []) fails BadSequence { .. }
  expect Layout.new(4, 4, Span { start: -1, end: Int.max_value() }, []) fails BadSequence { .. }
  expect Layout.new(4, 4, whole, [Range { start: 0, end: 10 }]) fails BadRange.outside_sequence(0)
  expect Layout.new(4, 4, whole, [
    Range { start: 0, end: 5 },
    Range { start: 4, end: 9 },
  ]) fails BadRange.overlap(0, 1)
}

test "the grid is blamed first, then the sequence, and then a range before an overlap" {
  given = [Range { start: 0, end: 5 }, Range { start: 4, end: 9 }, Range { start: 7, end: 6 }]
  empty = Span { start: 3, end: 3 }
  expect Layout.new(0, 4, empty, given) fails BadGrid { width: 0, height: 4 }
  expect Layout.new(4, 4, empty, given) fails BadSequence { sequence: empty }
  expect Layout.new(4, 4, Span { start: 0, end: 9 }, given) fails BadRange.backward(2)
}

test "a bad grid or sequence is put in words" {
  expect "{BadGrid { width: 0, height: 4 }}"
    == "a grid can't be 0 by 4, since each side has to be from 1 to 2147483647 cells"
  expect "{BadSequence { sequence: Span { start: 5, end: 3 } }}"
    == "a sequence can't run from 5 to 3, since its size has to be from 1 to 9223372036854775807"
}

test "any input is laid out or refused, without a panic" (
  width: Int,
  height: Int,
  sequence: Span,
  given: List<Range>,
) {
  map = Layout.new(width, height, sequence, given) catch _ { return }
  expect map.regions.size + map.small_ranges.size == given.size
}

fn is_connected(cells: [Cell]) -> Bool {
  var unreached = Set.of(cells[1..]), frontier = copy cells[..1]
  while frontier.pop() is some(Cell { x, y }) {
    for next in [
      Cell { x: x - 1, y },
      Cell { x: x + 1, y },
      Cell { x, y: y - 1 },
      Cell { x, y: y + 1 },
    ] {
      if unreached.has(next) {
        _ = unreached.swap_remove(next)
        frontier.push(next)
      }
    }
  }

  unreached.is_empty()
}

test "a region is one piece, inside its parent and apart from its siblings" (
  width: Side,
  height: Side,
  seed: u64,
) {
  case = sample(width, height, seed)
  for region in case.map.regions {
    cells = case.cells(region.range)
    expect is_connected(cells)
    expect is_outline_of(region.outline, cells)
    expect region.label == best_label(cells)

    parent = case.given[region.range].parent
    if parent is some(index) { expect Set.of(case.cells(index)).has_all(Set.of(cells)) }
    for i, other in case.given[..region.range] {
      if other.parent == parent { expect not case.cells(i).any(cell => cells.has(cell)) }
    }
  }
}

test "each range gets its share, or else a cell in the regions around it" (
  width: Side,
  height: Side,
  seed: u64,
) {
  case = sample(width, height, seed)
  length = case.sequence.size()
  all = List.filled_by(case.given.size, i => i)
  is_small = all.map(i => case.given[i].span().size() * width * height < length)
  expect case.map.regions.map(region => region.range) == all.filter(i => not is_small[i])
  expect case.map.small_ranges.map(small => small.range) == all.filter(i => is_small[i])

  for region in case.map.regions {
    exact = case.given[region.range].span().size() * width * height
    expect (region.steps.size() * length - exact).abs() < length
  }

  for small in case.map.small_ranges {
    var ancestor = case.given[small.range].parent
    while ancestor is some(i) {
      expect is_small[i] or case.cells(i).has(small.cell)
      ancestor = case.given[i].parent
    }
  }
}
