#!/bin/sh
# Releases a program whose own claims rest on each of the package's calls. Its release has to prove
# the package's claims again, and takes less for granted than `stet prove` does here.
set -eu

. test/new_importer.inc

cat > src/main.stet <<'END'
import local/regions { Cell, Curve, Extent, Layout, Range, Request, Span }

must only panic explicitly

fn lay_out(width: Int, size: Int) -> Layout {
  claim never panics except ["deep recursion"]
  claim succeeds == (1 <= width < 1 << 31 and size >= 1)
  claim if succeeds { result.regions.count(region => region.range == 0) == 1 }

  Layout.new(width, 3, Span { start: 0, end: size }, [Range { start: 0, end: size }])
}

fn uses_the_lookups(map: Layout, cell: Cell, span: Span) -> Bool {
  claim never panics except ["deep recursion"]
  claim result

  _ = (map.range_at(cell), map.rects_of(span))
  if map.positions_at(cell) is some(shown) { map.cell_of(shown.start) is not none } else { true }
}

fn uses_the_path(curve: Curve, cell: Cell, steps: Span) -> Bool {
  claim never panics except ["deep recursion"]
  claim result

  step = curve.step_at(cell) else return true
  step < curve.cell_count()
    and curve.cell_at(step) is not none
    and curve.rects_of(steps).all(rect => rect.width >= 1)
}

pub proof fn rects_hold_their_steps(curve: Curve, steps: Span, cell: Cell) {
  claim curve.rects_of(steps).any(rect => rect.has(cell))
    == (curve.step_at(cell) is some(step) and steps.has(step))
}

fn uses_the_captions(map: Layout, requests: [Request], gap: Int) -> Bool {
  claim never panics except ["deep recursion"]
  claim result

  answers = map.place_captions(requests, gap) catch _ { return true }
  answers.size == requests.size
    and answers.all(answer => if answer is :placed(caption) { caption.rect.width >= 1 } else { true })
}

fn main() {
  map = lay_out(5, 100)
  (cell, span) = (Cell { x: 1, y: 2 }, Span { start: 3, end: 9 })
  request = Request { range: 0, sizes: [Extent { width: 2, height: 1 }] }
  is_right = uses_the_lookups(map, cell, span)
    and uses_the_path(map.curve, cell, span)
    and uses_the_captions(map, [request], 1)
  Console.print("{is_right}")
}
END
stet release
[ "$(out/main)" = true ]
