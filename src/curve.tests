import random
import ./generators { any_curve, any_stretch }

fn path(width: Int, height: Int) -> List<Cell> {
  curve = Curve.new(width, height)
  List.filled_by(width * height, step => curve.cell_at(step) else panic("a step has no cell"))
}

fn distance(a: Cell, b: Cell) -> Int { (a.x - b.x).abs() + (a.y - b.y).abs() }

// The textbook Hilbert curve, which works from the step's bits.
fn hilbert_cell(side: Int, step: Int) -> Cell {
  var x = 0, y = 0, rest = step, size = 1
  while size < side {
    right = rest / 2 % 2
    down = (rest % 2) ^ right
    if down == 0 {
      (x, y) = if right == 1 { (size - 1 - y, size - 1 - x) } else { (y, x) }
    }

    x += size * right
    y += size * down
    rest /= 4
    size *= 2
  }

  Cell { x, y }
}

test "a square whose side is a power of two gets Hilbert's own curve" {
  side = each(1, 2, 4, 8, 16, 32)
  expect path(side, side) == List.filled_by(side * side, step => hilbert_cell(side, step))
}

type Power = Int where 0 <= it <= 30

test "so does one of any size" (power: Power, seed: u64) {
  side = 1 << power
  var rng = random.new(seed)
  step = rng.below(side * side)
  expect Curve.new(side, side).cell_at(step) == hilbert_cell(side, step)
}

test "a small grid's path winds along its long side" {
  expect path(3, 2).map(cell => (cell.x, cell.y))
    == [(0, 0), (1, 0), (2, 0), (2, 1), (1, 1), (0, 1)]
  expect path(5, 2).map(cell => (cell.x, cell.y))
    == [(0, 0), (0, 1), (1, 1), (1, 0), (2, 0), (2, 1), (3, 1), (3, 0), (4, 0), (4, 1)]
  expect path(2, 5) == path(5, 2).map(cell => Cell { x: cell.y, y: cell.x })
}

test "a screen's path, and that of a long grid with a tail, pass through known cells" {
  (screen, strip) = (Curve.new(1920, 1080), Curve.new(1001, 100))
  expect screen.cell_at(50_000) == Cell { x: 231, y: 81 }
  expect screen.cell_at(90_200) == Cell { x: 456, y: 68 }
  expect screen.cell_at(1920 * 1080 - 1) == Cell { x: 1919, y: 0 }

  expect strip.cell_at(50_000) == Cell { x: 504, y: 92 }
  expect strip.cell_at(90_200) == Cell { x: 902, y: 0 }
  expect strip.cell_at(1001 * 100 - 1) == Cell { x: 902, y: 99 }
}

test "the path visits each cell once, by steps across a side" {
  for width in 1..=24 {
    for height in 1..=24 {
      curve = Curve.new(width, height)
      cells = path(width, height)
      expect Set.of(cells).size == width * height
      for step, cell in cells {
        expect 0 <= cell.x < width and 0 <= cell.y < height
        expect curve.step_at(cell) == step
        expect step == 0 or distance(cells[step - 1], cell) == 1
      }
    }
  }
}

type Side = Int where 1 <= it <= max_side

test "that holds in grids of any size" (width: Side, height: Side, pick: u64) {
  curve = Curve.new(width, height)
  step = Int(pick % u64(width * height))
  cell = curve.cell_at(step) else panic("a step has no cell")
  expect 0 <= cell.x < width and 0 <= cell.y < height
  expect curve.step_at(cell) == step
  if curve.cell_at(step + 1) is some(next) { expect distance(cell, next) == 1 }
}

test "the path ends at the other end of the long side, wherever it can" (
  width: Side,
  height: Side,
) {
  end = Curve.new(width, height).cell_at(width * height - 1) else panic("a step has no cell")
  far_end = if width >= height { Cell { x: width - 1, y: 0 } } else { Cell { x: 0, y: height - 1 } }
  can_get_there = max(width, height) % 2 == 0 or min(width, height) % 2 == 1
  expect (end == far_end) == can_get_there
}

test "there's nothing beyond the path or the grid" {
  curve = Curve.new(7, 2)
  expect curve.cell_at(each(-1, 14, Int.min_value(), Int.max_value())) is none
  expect curve.step_at(Cell { x: each(-1, 7, Int.min_value(), Int.max_value()), y: 0 }) is none
  expect curve.step_at(Cell { x: 6, y: each(-1, 2) }) is none
}

test "a side that's empty or too long is refused" {
  side = each(0, -1, 1 << 31, Int.min_value(), Int.max_value())
  expect Curve.new(side, 5) fails BadGrid { width: side, height: 5 }
  expect Curve.new(5, side) fails BadGrid { width: 5, height: side }
}

test "a stretch's rectangles hold each of its cells once, and no others" {
  (width, height) = (each(1..=7), each(1..=7))
  curve = Curve.new(width, height)
  cells = path(width, height)
  for start in -1..=cells.size {
    for end in start..=cells.size + 1 {
      rects = curve.rects_of(Span { start, end })
      expect rects.sum(rect => rect.area()) == max(0, min(end, cells.size) - max(start, 0))
      for step, cell in cells {
        expect rects.count(rect => rect.has(cell)) == Int(start <= step < end)
      }
    }
  }
}

test "a stretch takes at most three rectangles for each binary digit of its size" (seed: u64) {
  var rng = random.new(seed)
  curve = each(Curve.new(1 + rng.below(40), 1 + rng.below(40)), any_curve(edit rng))
  for _ in 0..20 {
    steps = any_stretch(edit rng, curve)
    expect curve.rects_of(steps).size <= 3 * steps.size().to_radix(2, 1).size
  }
}

// The longer side of the box around some steps' cells.
fn extent(curve: Curve, steps: Span) -> Int {
  var left = curve.width, top = curve.height, right = 0, bottom = 0
  for rect in curve.rects_of(steps) {
    (left, right) = (min(left, rect.x), max(right, rect.x + rect.width))
    (top, bottom) = (min(top, rect.y), max(bottom, rect.y + rect.height))
  }

  max(right - left, bottom - top)
}

// The least that the extent of some cells could be: a square's, or more if the grid is narrower.
fn least_extent(curve: Curve, cells: Int) -> Int {
  max((cells - 1).isqrt() + 1, cells.ceil_div(min(curve.width, curve.height)))
}

type SmallSide = Int where 1 <= it <= 3000

test "a stretch is at most three times as long as its cells have to be" (
  width: SmallSide,
  height: SmallSide,
  seed: u64,
) {
  curve = Curve.new(width, height)
  var rng = random.new(seed)
  for _ in 0..20 {
    start = rng.below(width * height)
    cells = 1 + rng.below(min(width * height - start, 1 << rng.below(24)))
    expect extent(curve, Span { start, end: start + cells }) <= 3 * least_extent(curve, cells)
  }
}

test "that bound holds in grids of any size" (seed: u64) {
  var rng = random.new(seed)
  curve = any_curve(edit rng)
  for _ in 0..20 {
    steps = any_stretch(edit rng, curve)
    expect extent(curve, steps) <= 3 * least_extent(curve, steps.size())
  }
}

// A search for the least compact stretches found these, in grids that are just over 3 to 2 or 8 to
// 3. Each is more than 2.8 times as long as it has to be.
test "it holds for the worst stretches that are known" {
  (width, height, start, end) = each(
    (2858, 1905, 5_090_405, 5_118_966),
    (7606, 2855, 9_954_390, 11_765_507),
    (140_426, 93_616, 12_290_262_407, 12_358_737_873),
    (1_890_913_736, 1_260_609_156, 2_374_003_855_743_883_729, 2_374_779_800_835_646_307),
  )

  curve = Curve.new(width, height)
  expect extent(curve, Span { start, end }) <= 3 * least_extent(curve, end - start)
}

test "the end of a long grid is compact too, where its tail turns" {
  curve = Curve.new(each(151, 153, 1001), 100)
  end = curve.cell_count()
  for cells in 1..end by 97 {
    expect extent(curve, Span { start: end - cells, end }) <= 3 * least_extent(curve, cells)
  }
}
