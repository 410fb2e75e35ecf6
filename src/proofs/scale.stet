// How a scale's answers compare with each other.

part of scale

// It follows that a step shows a position just if it's one of that position's steps, and that later
// positions never get earlier steps.
pub proof fn steps_and_positions_keep_one_order(scale: Scale, step: Int, position: Int) {
  require 0 <= step < scale.step_count and scale.sequence.has(position)
  claim (step < scale.steps_at(position).start) == (scale.positions_at(step).end <= position)
  claim (step < scale.steps_at(position).end) == (scale.positions_at(step).start <= position)

  // A step's positions lie between its own boundary and the next one.
  if scale.positions_outnumber_steps() {
    cut_is_in_order(scale, step, position)
    cut_is_in_order(scale, step + 1, position)
  } else {
    offset = position - scale.sequence.start
    middle_is_in_order(scale.sequence.size(), scale.step_count, step, offset)
    middle_is_in_order(scale.sequence.size(), scale.step_count, step, offset + 1)
  }
}

proof fn middle_is_in_order(length: Count, step_count: Count, step: Int, offset: Int) {
  require 0 <= step < step_count and 0 <= offset <= length
  claim (piece_at_middle(step, step_count, length) < offset)
    == (step < nearest_boundary(offset, length, step_count))
}

proof fn cut_is_in_order(scale: Scale, step: Int, position: Int) {
  require scale.positions_outnumber_steps()
    and 0 <= step <= scale.step_count
    and scale.sequence.has(position)
  claim (position < scale.cut_before(step)) == (scale.steps_at(position).start < step)
}

pub proof fn shares_lie_as_their_spans_do(scale: Scale, a: Span, b: Span) {
  require scale.sequence.encloses(a) and scale.sequence.encloses(b)
  claim if a.encloses(b) { scale.share_of(a).encloses(scale.share_of(b)) }
  claim if a.end <= b.start { scale.share_of(a).end <= scale.share_of(b).start }
  claim if a.end == b.start { scale.share_of(a).end == scale.share_of(b).start }
  claim if b.end <= a.start { scale.share_of(b).end <= scale.share_of(a).start }
}

// An aligned span's positions are shown by its own steps alone.
pub proof fn aligned_spans_keep_their_positions(scale: Scale, span: Span, position: Int) {
  require scale.is_aligned_to(span) and span.has(position)
  claim scale.share_of(span).encloses(scale.steps_at(position))

  if scale.positions_outnumber_steps() {
    cut_is_in_order(scale, scale.share_of(span).start, position)

    // The same goes for the cut at the span's end.
    cut_is_in_order(scale, scale.share_of(span).end, position)
  } else {
    shares_lie_as_their_spans_do(scale, span, Span { start: position, end: position + 1 })
  }
}

// Whether the middle of a step's share of the sequence is among some positions.
pub spec fn has_middle_of(positions: Span, step: Int, step_count: Int, sequence: Span) -> Bool {
  middle = (2 * step + 1) * (sequence.end - sequence.start)
  2 * (positions.start - sequence.start) * step_count <= middle
    and middle < 2 * (positions.end - sequence.start) * step_count
}

pub proof fn shares_go_by_the_middles(scale: Scale, span: Span, step: Int) {
  require scale.sequence.encloses(span) and 0 <= step < scale.step_count
  claim scale.share_of(span).has(step)
    == has_middle_of(span, step, scale.step_count, scale.sequence)

  (first, length) = (scale.sequence.start, scale.sequence.size())
  middle_is_in_order(length, scale.step_count, step, span.start - first)
  middle_is_in_order(length, scale.step_count, step, span.end - first)
}

pub proof fn spans_with_one_middle_overlap(scale: Scale, a: Span, b: Span, step: Int) {
  require has_middle_of(a, step, scale.step_count, scale.sequence)
  require has_middle_of(b, step, scale.step_count, scale.sequence)
  claim max(a.start, b.start) < min(a.end, b.end)
}
