// Why an outline never touches itself. If it came to a point twice, the part in between would be a
// ring too. Every ring on the border goes around the whole region, and so by its top left corner,
// but the outline only passes that at its start.

part of region

proof fn a_ring_passes_the_top_left(
  mask: Mask,
  curve: Curve,
  steps: Span,
  ring: [Point],
  corner: Point,
) {
  require is_mask_of(mask, curve, steps) and is_ring(mask, ring) and is_top_left(mask, corner)
  require 0 <= steps.start < steps.end <= curve.width * curve.height
  require every i in 1..ring.size - 1 { ring[i] != corner }
  claim ring[0] == corner

  count_the_turns(mask, curve, steps, ring, corner)

  // The winding differs on the two sides of the ring's last line, so it can't be 0 everywhere.
  (from, to) = (ring[ring.size - 2], ring[ring.size - 1])
  (x, y) = (min(from.x, to.x), min(from.y, to.y))
  a_ring_goes_around_the_region(mask, curve, steps, ring, x, y)
  if from.x == to.x {
    winding_changes_across(mask, ring, x, y)
    a_ring_goes_around_the_region(mask, curve, steps, ring, x - 1, y)
  } else {
    winding_changes_downward(mask, ring, x, y)
    a_ring_goes_around_the_region(mask, curve, steps, ring, x, y - 1)
  }
}

proof fn the_top_left_is_a_corner(mask: Mask, corner: Point, from: Point, to: Point) {
  require is_top_left(mask, corner) and is_edge(mask, from, to) and is_on_line(corner, from, to)
  claim from == corner
}

proof fn the_ring_never_touches_itself(mask: Mask, curve: Curve, steps: Span, ring: [Point]) {
  require is_mask_of(mask, curve, steps) and is_ring(mask, ring) and is_top_left(mask, ring[0])
  require 0 <= steps.start < steps.end <= curve.width * curve.height
  require every i in 1..ring.size - 1 { ring[i] != ring[0] }
  claim never_touches_itself(ring)

  prove every point: Point {
    every j in 1..ring.size {
      every i in 1..j {
        not (is_on_line(point, ring[i - 1], ring[i]) and is_on_line(point, ring[j - 1], ring[j]))
      }
    }
  } by {
    if is_on_line(point, ring[i - 1], ring[i]) and is_on_line(point, ring[j - 1], ring[j]) {
      between = if point == ring[j - 1] {
        [point] + ring[i..j]
      } else {
        [point] + ring[i..j] + [point]
      }

      a_ring_passes_the_top_left(mask, curve, steps, between, ring[0])
      the_top_left_is_a_corner(mask, point, ring[j - 1], ring[j])
    }
  }
}
