import random
import ./curve { Curve }
import ./geometry { Span }
import ./generators { any_curve, any_stretch }
import ./plain { best_label, best_label_of_rects, cells_of }

fn label(curve: Curve, steps: Span) -> Rect { largest_rect(Mask.new(curve.rects_of(steps))) }

test "a label may span several of the shape's rectangles" {
  rects = [
    Rect { x: 10, y: 5, width: 20, height: 3 },
    Rect { x: 2, y: 8, width: 12, height: 4 },
    Rect { x: 14, y: 8, width: 16, height: 4 },
  ]

  expect largest_rect(Mask.new(rects)) == Rect { x: 10, y: 5, width: 20, height: 7 }
}

test "of an L's two equal arms, the label takes the one that runs across" {
  rects = [Rect { x: 0, y: 0, width: 1, height: 4 }, Rect { x: 1, y: 3, width: 3, height: 1 }]
  expect largest_rect(Mask.new(rects)) == Rect { x: 0, y: 3, width: 4, height: 1 }
}

test "every stretch of a small grid gets the best label" {
  curve = Curve.new(each(1..=7), each(1..=6))
  for start in 0..curve.cell_count() {
    for end in start + 1..=curve.cell_count() {
      steps = Span { start, end }
      expect label(curve, steps) == best_label(cells_of(curve, steps))
    }
  }
}

type Side = Int where 1 <= it <= 32

test "so do stretches of larger grids" (width: Side, height: Side, a: u32, b: u32) {
  curve = Curve.new(width, height)
  (first, last) = (Int(a) % (width * height), Int(b) % (width * height))
  steps = Span { start: min(first, last), end: max(first, last) + 1 }
  expect label(curve, steps) == best_label(cells_of(curve, steps))
}

test "so do stretches of grids of any size" (seed: u64) {
  var rng = random.new(seed)
  curve = any_curve(edit rng)
  steps = any_stretch(edit rng, curve)
  expect label(curve, steps) == best_label_of_rects(curve.rects_of(steps))
}

test "so does nearly all of the largest grid" {
  curve = Curve.new((1 << 31) - 1, (1 << 31) - each(1, 2))
  steps = Span { start: curve.cell_count() / 7, end: curve.cell_count() - 1_000_003 }
  expect label(curve, steps) == best_label_of_rects(curve.rects_of(steps))
}
