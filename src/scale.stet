// Shares out the path's steps among the sequence's positions.
//
// A span gets the steps whose middles fall inside it. Every boundary is rounded on its own, from
// the start of the whole sequence, so errors never add up, and spans that nest or touch still do.

import ./geometry { Span }

pub type Count = Int where it >= 1

pub type Scale { pub readonly sequence: Span, pub readonly step_count: Count }
  where is_measurable(sequence)

// Whether a sequence has any positions, and few enough to count in an Int.
pub fn is_measurable(sequence: Span) -> Bool {
  0 < i128(sequence.end) - sequence.start <= Int.max_value()
}

pub fn Scale.new(sequence: Span, step_count: Count) -> Scale {
  require is_measurable(sequence)

  Scale { sequence, step_count }
}

// Lays `from` equal pieces beside `to` equal pieces, and returns the boundary of the second kind
// that's nearest to a boundary of the first. A tie goes to the earlier one.
fn nearest_boundary(boundary: Int, from: Count, to: Count) -> Int {
  require 0 <= boundary <= from
  claim never panics
  claim 0 <= result <= to
  claim -from <= 2 * (result * from - boundary * to) < from

  Int((2 * i128(boundary) * to + from - 1) / (2 * i128(from)))
}

// The number of steps that belong to earlier positions.
fn Scale.steps_before(self, position: Int) -> Int {
  require @sequence.start <= position <= @sequence.end

  nearest_boundary(position - @sequence.start, @sequence.size(), @step_count)
}

// Whether a span is shorter than one step's share of the sequence.
pub fn Scale.is_too_small(self, span: Span) -> Bool {
  require @sequence.encloses(span)

  i128(span.size()) * @step_count < @sequence.size()
}

// The steps that belong to a span.
pub fn Scale.share_of(self, span: Span) -> Span {
  require @sequence.encloses(span)
  claim never panics
  claim 0 <= result.start <= result.end <= @step_count

  // It's less than one step from the exact share, so it's only empty if the span is too small.
  spec length = @sequence.end - @sequence.start
  spec exact = (span.end - span.start) * @step_count
  claim exact - length < (result.end - result.start) * length < exact + length
  claim @is_too_small(span) or result.start < result.end

  Span { start: @steps_before(span.start), end: @steps_before(span.end) }
}

pub proof fn nested_spans_get_nested_steps(scale: Scale, outer: Span, inner: Span) {
  require scale.sequence.encloses(outer) and outer.encloses(inner)
  claim scale.share_of(outer).encloses(scale.share_of(inner))
}

pub proof fn later_spans_get_later_steps(scale: Scale, early: Span, late: Span) {
  require scale.sequence.encloses(early) and scale.sequence.encloses(late)
  claim if early.end <= late.start { scale.share_of(early).end <= scale.share_of(late).start }
  claim if early.end == late.start { scale.share_of(early).end == scale.share_of(late).start }
}
