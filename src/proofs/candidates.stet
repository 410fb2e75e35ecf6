// Why the best of some candidates is the one that's nearest to centered along each axis.

part of candidates

// Along one axis, a start is the nearest to centered that's in `low..=high`, and the first of
// those.
spec fn is_nearest_start(start: Int, low: Int, high: Int, length: Int, center: Int) -> Bool {
  low <= start <= high
    and (start == low or 2 * start + length <= center)
    and (start == high or 2 * start + length >= center - 1)
}

proof fn other_starts_are_no_nearer(
  start: Int,
  other: Int,
  low: Int,
  high: Int,
  length: Int,
  center: Int,
) {
  require is_nearest_start(start, low, high, length, center) and low <= other <= high

  spec (off, other_off) = (2 * start + length - center, 2 * other + length - center)
  claim off * off <= other_off * other_off
  claim if other < start { off * off < other_off * other_off }
}

// The two axes don't affect each other.
proof fn the_nearest_starts_are_best(corners: Corners, spot: Spot, other: Spot, label: Rect) {
  spec (right, bottom) =
    (corners.cells.x + corners.cells.width - 1, corners.cells.y + corners.cells.height - 1)

  require is_nearest_start(spot.x, corners.cells.x, right, spot.width, 2 * label.x + label.width)
  require is_nearest_start(spot.y, corners.cells.y, bottom, spot.height, 2 * label.y + label.height)
  require corners.has(other) and other.width == spot.width and other.height == spot.height

  claim not is_better_spot(other, spot, label)

  other_starts_are_no_nearer(
    spot.x,
    other.x,
    corners.cells.x,
    right,
    spot.width,
    2 * label.x + label.width,
  )
  other_starts_are_no_nearer(
    spot.y,
    other.y,
    corners.cells.y,
    bottom,
    spot.height,
    2 * label.y + label.height,
  )
}
