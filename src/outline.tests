import random
import ./curve { Curve }
import ./geometry { Rect, Span }
import ./generators { any_curve, any_stretch }
import ./plain { cells_of, is_outline_of, is_outline_of_rects }

fn is_traced_right(curve: Curve, steps: Span) -> Bool {
  is_outline_of(trace_outline(Mask.new(curve.rects_of(steps))), cells_of(curve, steps))
}

test "rectangles that touch get one outline, with a point only where it turns" {
  rects = [
    Rect { x: 10, y: 5, width: 20, height: 3 },
    Rect { x: 2, y: 8, width: 8, height: 4 },
    Rect { x: 10, y: 8, width: 20, height: 4 },
  ]

  corners = trace_outline(Mask.new(rects)).map(point => (point.x, point.y))
  expect corners == [(10, 5), (30, 5), (30, 12), (2, 12), (2, 8), (10, 8)]
}

test "every stretch of a small grid is outlined exactly" {
  curve = Curve.new(each(1..=7), each(1..=6))
  for start in 0..curve.cell_count() {
    for end in start + 1..=curve.cell_count() { expect is_traced_right(curve, Span { start, end }) }
  }
}

type Side = Int where 1 <= it <= 60

test "so are stretches of larger grids" (width: Side, height: Side, a: u32, b: u32) {
  (first, last) = (Int(a) % (width * height), Int(b) % (width * height))
  expect is_traced_right(Curve.new(width, height), Span {
    start: min(first, last),
    end: max(first, last) + 1,
  })
}

test "so are stretches of grids of any size" (seed: u64) {
  var rng = random.new(seed)
  curve = any_curve(edit rng)
  rects = curve.rects_of(any_stretch(edit rng, curve))
  expect is_outline_of_rects(trace_outline(Mask.new(rects)), rects)
}

test "so is nearly all of the largest grid" {
  curve = Curve.new((1 << 31) - 1, (1 << 31) - each(1, 2))
  rects =
    curve.rects_of(Span { start: curve.cell_count() / 7, end: curve.cell_count() - 1_000_003 })
  expect is_outline_of_rects(trace_outline(Mask.new(rects)), rects)
}
