// What follows for any two ranges, once parents and siblings have been checked.

part of ranges

// A range only overlaps its own ancestors and descendants. So if it overlaps an earlier one, that
// encloses it, and is its parent or comes before its parent.
pub proof fn only_ancestors_overlap(sequence: Span, ranges: [Range], early: Int, late: Int) {
  require are_nested(sequence, ranges) and are_siblings_apart(ranges)
  require 0 <= early < late < ranges.size
  decreases early + late
  claim if overlap(ranges[early], ranges[late]) {
    ranges[early].start <= ranges[late].start
      and ranges[late].end <= ranges[early].end
      and ranges[late].parent is some(parent)
      and early <= parent
  }

  (early_parent, late_parent) = (ranges[early].parent else -1, ranges[late].parent else -1)
  if late_parent > early { only_ancestors_overlap(sequence, ranges, early, late_parent) }
  if 0 <= late_parent < early { only_ancestors_overlap(sequence, ranges, late_parent, early) }
  if early_parent >= 0 { only_ancestors_overlap(sequence, ranges, early_parent, late) }
}
