// The nested ranges that a caller supplies, and the check that they really nest.

part proofs/ranges

import ./geometry { Span }

// The positions from `start` up to, but not including, `end`. A range is known by its index in the
// caller's list, and `parent` is the index of an earlier range that encloses it.
pub data Range { start: Int, end: Int, parent: Int? = none }

pub fn Range.span(self) -> Span {
  claim never panics
  claim result.start == @start and result.end == @end

  Span { start: @start, end: @end }
}

// Each case holds the index of the range that's at fault, or of both.
pub type BadRange =
  | backward(Int)
  | parent_not_earlier(Int)
  | outside_parent(Int)
  | outside_sequence(Int)
  | overlap(Int, Int)

BadRange is Shown {
  fn text(self) -> Text {
    match self {
      :backward(i) => "range {i} ends before it starts"
      :parent_not_earlier(i) => "the parent of range {i} isn't an earlier range in the list"
      :outside_parent(i) => "range {i} isn't inside its parent"
      :outside_sequence(i) => "range {i} isn't inside the sequence"
      :overlap(i, j) => "ranges {i} and {j} are siblings, but they overlap"
    }
  }
}

// Every range is inside the sequence, and inside its parent, which comes before it.
pub spec fn are_nested(sequence: Span, ranges: [Range]) -> Bool {
  every i, range in ranges {
    sequence.start <= range.start <= range.end <= sequence.end
      and if range.parent is some(parent) {
        0 <= parent < i and ranges[parent].start <= range.start and range.end <= ranges[parent].end
      }
  }
}

// Whether what a fault says about the ranges that it names is true.
pub spec fn is_true_of(fault: BadRange, sequence: Span, ranges: [Range]) -> Bool {
  match fault {
    :backward(i) => ranges.get(i) is some(range) and range.end < range.start
    :parent_not_earlier(i) => ranges.get(i)?.parent is some(parent) and not (0 <= parent < i)
    :outside_parent(i) => ranges.get(i) is some(range)
      and range.parent is some(parent)
      and ranges.get(parent) is some(outer)
      and (range.start < outer.start or outer.end < range.end)
    :outside_sequence(i) =>
      ranges.get(i) is some(range) and (range.start < sequence.start or sequence.end < range.end)
    :overlap(i, j) => 0 <= i < j < ranges.size
      and ranges[i].parent == ranges[j].parent
      and overlap(ranges[i], ranges[j])
  }
}

pub fn check_nesting(sequence: Span, ranges: [Range]) fails BadRange {
  claim succeeds == are_nested(sequence, ranges)
  claim if fails fault { is_true_of(fault, sequence, ranges) }

  for i, range in ranges {
    if range.end < range.start { fail :backward(i) }
    if not sequence.encloses(range.span()) { fail :outside_sequence(i) }
    if range.parent is some(parent) {
      if not (0 <= parent < i) { fail :parent_not_earlier(i) }
      if not ranges[parent].span().encloses(range.span()) { fail :outside_parent(i) }
    }
  }
}

// Whether a range is another's parent, or its parent's parent, and so on.
pub spec fn is_ancestor(ranges: [Range], outer: Int, inner: Int) -> Bool {
  decreases max(inner, 0)

  0 <= inner < ranges.size
    and ranges[inner].parent is some(parent)
    and 0 <= parent < inner
    and (parent == outer or is_ancestor(ranges, outer, parent))
}

// Whether two ranges have a position in common. An empty range has none.
pub spec fn overlap(a: Range, b: Range) -> Bool { max(a.start, b.start) < min(a.end, b.end) }

pub spec fn are_siblings_apart(ranges: [Range]) -> Bool {
  every j in 0..ranges.size {
    every i in 0..j {
      ranges[i].parent != ranges[j].parent or not overlap(ranges[i], ranges[j])
    }
  }
}

// Siblings may be listed in any order.
internal fn check_siblings(ranges: [Range]) fails BadRange {
  // Otherwise a parent of -1 would be sorted among the ranges that have none.
  proved require every range in ranges { range.parent != -1 }
  claim never panics
  claim succeeds == are_siblings_apart(ranges)
  claim if fails fault {
    fault is :overlap(i, j)
      and 0 <= i < j < ranges.size
      and ranges[i].parent == ranges[j].parent
      and overlap(ranges[i], ranges[j])
  }

  var order = List.filled_by(ranges.size, i => i)
  order.retain(i => ranges[i].start < ranges[i].end)
  order.sort_by(i => (ranges[i].parent else -1, ranges[i].start))
  for at in 1..order.size {
    (before, after) = (order[at - 1], order[at])
    if ranges[before].parent == ranges[after].parent and ranges[before].end > ranges[after].start {
      fail :overlap(min(before, after), max(before, after))
    }
  }
}
