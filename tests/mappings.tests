// The mappings between positions, cells and ranges.

import regions { Cell, Layout, Range, Rect, Region, Span }
import /src/plain { cells_of, owner_of, region_of }
import ./samples { Sample, Side, large_sample_on_any_grid, sample }

test "a small range has the cell of its middle, or of the nearest position if it's empty" (
  width: Side,
  height: Side,
  seed: u64,
) {
  case = sample(width, height, seed)
  for small in case.map.small_ranges {
    expect case.map.cell_of(case.standing_for(small.range)) == small.cell
  }
}

// The position whose cell should stand for a small range, as README.md words it.
fn Sample.standing_for(self, index: Int) -> Int {
  Range { start, end, parent } = @given[index]
  if start < end { return Int((i128(start) + end).floor_div(2)) }
  if parent is some(i) and @given[i].start == @given[i].end { return @standing_for(i) }
  around = parent.map(i => @given[i].span()) else @sequence
  if start == around.end { start - 1 } else { start }
}

fn Sample.all_cells(self) -> List<Cell> {
  cells_of(@map.curve, Span { start: 0, end: @map.curve.cell_count() })
}

fn Sample.shown_at(self, cell: Cell) -> Span {
  @map.positions_at(cell) else panic("a cell shows nothing")
}

test "a position's cell shows it, and is in each region whose range has it" (
  width: Side,
  height: Side,
  seed: u64,
) {
  case = sample(width, height, seed)
  for position in case.sequence.start..case.sequence.end {
    cell = case.map.cell_of(position) else panic("a position has no cell")
    expect case.shown_at(cell).has(position)
    step = case.map.curve.step_at(cell) else panic("a cell has no step")
    for region in case.map.regions {
      if case.given[region.range].span().has(position) { expect region.steps.has(step) }
    }
  }
}

test "a cell is owned by the innermost region that has it" (width: Side, height: Side, seed: u64) {
  case = sample(width, height, seed)
  for step, cell in case.all_cells() { expect case.map.range_at(cell) == owner_of(case.map, step) }
}

test "a selection's rectangles hold the cells that show any of it" (
  width: Side,
  height: Side,
  seed: u64,
  a: i8,
  size: u8,
) {
  case = sample(width, height, seed)
  selection = Span { start: a, end: Int(a) + size }
  rects = case.map.rects_of(selection)
  for cell in case.all_cells() {
    shown = case.shown_at(cell)
    is_selected = max(shown.start, selection.start) < min(shown.end, selection.end)
    expect rects.count(rect => rect.has(cell)) == Int(is_selected)
  }
}

test "a position that has several cells maps to the first" {
  map = Layout.new(6, 1, Span { start: 10, end: 12 }, [])
  expect map.cell_of(11) == Cell { x: 3, y: 0 }
  expect map.rects_of(Span { start: 11, end: 12 }) == [Rect { x: 3, y: 0, width: 3, height: 1 }]
}

test "nothing is found outside the grid or the sequence" {
  map = Layout.new(3, 2, Span { start: 0, end: 60 }, [Range { start: 0, end: 60 }])
  expect map.cell_of(each(-1, 60, Int.min_value(), Int.max_value())) is none
  outside = each(Cell { x: 3, y: 0 }, Cell { x: 0, y: -1 })
  expect map.positions_at(outside) is none and map.range_at(outside) is none
  expect map.rects_of(Span { start: 60, end: Int.max_value() }).is_empty()
  expect map.rects_of(Span { start: 9, end: 3 }).is_empty()
}

fn Sample.step_of(self, position: Int) -> Int {
  cell = @map.cell_of(position) else panic("a position has no cell")
  @map.curve.step_at(cell) else panic("a cell has no step")
}

test "in a sequence of any size, a range's cells are in the regions around it" (seed: u64) {
  case = large_sample_on_any_grid(seed)
  for region in case.map.regions {
    range = case.given[region.range]
    for position in [range.start, range.end - 1] {
      expect region.steps.has(case.step_of(position))
      expect case.map.cell_of(position) is some(cell) and case.shown_at(cell).has(position)
    }
  }

  for small in case.map.small_ranges {
    position = case.standing_for(small.range)
    expect case.map.cell_of(position) == small.cell
    var ancestor = case.given[small.range].parent
    while ancestor is some(i) {
      if region_of(case.map, i) is some(region) { expect region.steps.has(case.step_of(position)) }

      ancestor = case.given[i].parent
    }
  }
}

test "in a sequence of any size, the owner changes right at a region's ends" (seed: u64) {
  case = large_sample_on_any_grid(seed)
  for Region { steps, .. } in case.map.regions {
    for step in [steps.start - 1, steps.start, steps.end - 1, steps.end] {
      cell = case.map.curve.cell_at(step) else continue
      expect case.map.range_at(cell) == owner_of(case.map, step)
    }
  }
}

test "in a sequence of any size, selecting a range selects its region" (seed: u64) {
  case = large_sample_on_any_grid(seed)
  for region in case.map.regions {
    expect case.map.rects_of(case.given[region.range].span())
      == case.map.curve.rects_of(region.steps)
  }
}
