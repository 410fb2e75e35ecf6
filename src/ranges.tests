const sequence = Span { start: 0, end: 100 }

test "a range that doesn't nest is refused, with its index" {
  folder = Range { start: 10, end: 50 }
  expect check_nesting(sequence, [folder, Range { start: 10, end: 50, parent: 0 }]) succeeds
  expect check_nesting(sequence, [folder, Range { start: 50, end: 50, parent: 0 }]) succeeds
  expect check_nesting(sequence, [folder, Range { start: 61, end: 60 }]) fails :backward(1)
  expect check_nesting(sequence, [Range { start: -1, end: 5 }]) fails :outside_sequence(0)
  expect check_nesting(sequence, [Range { start: 0, end: 101 }]) fails :outside_sequence(0)
  expect check_nesting(sequence, [
    folder,
    Range { start: 9, end: 20, parent: 0 },
  ]) fails :outside_parent(1)
  expect check_nesting(sequence, [
    folder,
    Range { start: 20, end: 51, parent: 0 },
  ]) fails :outside_parent(1)
}

test "a parent has to come first, which rules out cycles" {
  child = Range { start: 0, end: 9, parent: each(-1, 1, 2, 3) }
  expect check_nesting(sequence, [
    Range { start: 0, end: 9 },
    child,
    Range { start: 0, end: 9 },
  ]) fails :parent_not_earlier(1)
}

type Position = Int where 0 <= it <= 6
type Parent = Int where 0 <= it <= 1

fn share_a_position(a: Range, b: Range) -> Bool {
  a.parent == b.parent and max(a.start, b.start) < min(a.end, b.end)
}

test "siblings are refused exactly when two share a position" (
  drawn: List<(Position, Position, Parent?)>,
) {
  ranges = drawn.map(((a, b, parent)) => Range {
    start: min(a, b),
    end: max(a, b),
    parent: parent.map(p => Int(p)),
  })

  check_siblings(ranges) catch e {
    expect e is :overlap(i, j) and i < j and share_a_position(ranges[i], ranges[j])
    return
  }

  for j, later in ranges {
    expect not ranges[..j].any(earlier => share_a_position(earlier, later))
  }
}

test "an empty range or a cousin doesn't hide an overlap" {
  between = each(Range { start: 3, end: 3 }, Range { start: 3, end: 4, parent: 0 })
  expect check_siblings([
    Range { start: 0, end: 9 },
    between,
    Range { start: 8, end: 12 },
  ]) fails :overlap(0, 2)
}

test "a fault is put in words" {
  expect "{BadRange.backward(2)}" == "range 2 ends before it starts"
  expect "{BadRange.parent_not_earlier(2)}"
    == "the parent of range 2 isn't an earlier range in the list"
  expect "{BadRange.outside_parent(2)}" == "range 2 isn't inside its parent"
  expect "{BadRange.outside_sequence(2)}" == "range 2 isn't inside the sequence"
  expect "{BadRange.overlap(2, 5)}" == "ranges 2 and 5 are siblings, but they overlap"
}
