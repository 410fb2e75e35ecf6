// Shares out the path's steps among the sequence's positions.
//
// A span gets the steps whose middles fall inside it. Every boundary is rounded on its own, from
// the start of the whole sequence, so errors never add up, and spans that nest or touch still do.

part proofs/scale

import ./geometry { Span }

pub type Count = Int where it >= 1

// Where positions outnumber steps, each step shows a run of them, and a cut is where that run
// starts. The cuts are evenly spaced, apart from those that `align_to` has moved.
pub type Scale {
  pub readonly sequence: Span,
  pub readonly step_count: Count,
  moved_cuts: Map<Int, Int> = Map(),
} where is_measurable(sequence)
  claim every step, cut in @moved_cuts { can_cut(@sequence, @step_count, step, cut) }

// A cut is at one of the positions that round to its step, and those at the ends never move.
spec fn can_cut(sequence: Span, step_count: Int, step: Int, cut: Int) -> Bool {
  length = sequence.end - sequence.start
  sequence.start <= cut <= sequence.end
    and -length <= 2 * (step * length - (cut - sequence.start) * step_count) < length
    and (step != 0 or cut == sequence.start)
    and (step != step_count or cut == sequence.end)
}

// Whether a sequence has any positions, and few enough to count in an Int.
pub fn is_measurable(sequence: Span) -> Bool {
  0 < i128(sequence.end) - sequence.start <= Int.max_value()
}

pub fn Scale.new(sequence: Span, step_count: Count) -> Scale {
  require is_measurable(sequence)

  Scale { sequence, step_count }
}

// Lays `from` equal pieces beside `to` equal pieces, and returns the boundary of the second kind
// that's nearest to a boundary of the first. A tie goes to the earlier one.
fn nearest_boundary(boundary: Int, from: Count, to: Count) -> Int {
  require 0 <= boundary <= from
  claim never panics
  claim 0 <= result <= to
  claim -from <= 2 * (result * from - boundary * to) < from

  Int((2 * i128(boundary) * to + from - 1) / (2 * i128(from)))
}

// In the same picture, returns the piece of the second kind that's at the middle of one of the
// first.
fn piece_at_middle(piece: Int, from: Count, to: Count) -> Int {
  require 0 <= piece < from
  claim never panics
  claim 0 <= result < to
  claim 0 <= (2 * piece + 1) * to - 2 * result * from < 2 * from

  Int((2 * i128(piece) + 1) * to / (2 * i128(from)))
}

// The number of steps that belong to earlier positions.
fn Scale.steps_before(self, position: Int) -> Int {
  require @sequence.start <= position <= @sequence.end

  nearest_boundary(position - @sequence.start, @sequence.size(), @step_count)
}

// Whether a span is shorter than one step's share of the sequence.
pub fn Scale.is_too_small(self, span: Span) -> Bool {
  require @sequence.encloses(span)

  i128(span.size()) * @step_count < @sequence.size()
}

// The steps that belong to a span.
pub fn Scale.share_of(self, span: Span) -> Span {
  require @sequence.encloses(span)
  claim never panics
  claim 0 <= result.start <= result.end <= @step_count

  // It's less than one step from the exact share, so it's only empty if the span is too small.
  spec length = @sequence.end - @sequence.start
  spec exact = (span.end - span.start) * @step_count
  claim exact - length < (result.end - result.start) * length < exact + length
  claim @is_too_small(span) or result.start < result.end

  Span { start: @steps_before(span.start), end: @steps_before(span.end) }
}

fn Scale.positions_outnumber_steps(self) -> Bool { @sequence.size() > @step_count }

fn Scale.cut_before(self, step: Int) -> Int {
  require @positions_outnumber_steps() and 0 <= step <= @step_count
  claim never panics
  claim can_cut(@sequence, @step_count, step, result)

  @moved_cuts.get(step)
    else (@sequence.start + nearest_boundary(step, @step_count, @sequence.size()))
}

// Whether a span is long enough for steps of its own, and no cut puts any of it in other steps.
pub spec fn Scale.is_aligned_to(self, span: Span) -> Bool {
  @sequence.encloses(span)
    and not @is_too_small(span)
    and if @positions_outnumber_steps() {
      @cut_before(@share_of(span).start) <= span.start
        and span.end <= @cut_before(@share_of(span).end)
    }
}

// Moves the cuts at a span's ends outward, by at most half a step, so that its own steps show all
// of its positions. Otherwise its first few could be shown in the region next door.
pub fn Scale.align_to(edit self, span: Span) {
  require @sequence.encloses(span) and not @is_too_small(span)
  claim never panics
  claim @sequence == old @sequence and @step_count == old @step_count
  claim @is_aligned_to(span)

  // Spans that enclose this one, or are apart from it, stay aligned.
  claim every other: Span {
    if (old self).is_aligned_to(other)
        and (other.encloses(span) or other.end <= span.start or span.end <= other.start) {
      @is_aligned_to(other)
    }
  }

  if not @positions_outnumber_steps() { return }
  steps = @share_of(span)
  if span.start < @cut_before(steps.start) { @moved_cuts[steps.start] = span.start }
  if span.end > @cut_before(steps.end) { @moved_cuts[steps.end] = span.end }
}

// The steps that show a position. There's just one, unless steps outnumber positions.
pub fn Scale.steps_at(self, position: Int) -> Span {
  require @sequence.has(position)
  claim never panics
  claim 0 <= result.start < result.end <= @step_count

  if not @positions_outnumber_steps() {
    return @share_of(Span { start: position, end: position + 1 })
  }

  nearest = @steps_before(position)
  step = if position < @cut_before(nearest) { nearest - 1 } else { nearest }
  Span { start: step, end: step + 1 }
}

// The positions that a step shows. There's just one, unless positions outnumber steps.
pub fn Scale.positions_at(self, step: Int) -> Span {
  require 0 <= step < @step_count
  claim never panics
  claim @sequence.start <= result.start < result.end <= @sequence.end

  if @positions_outnumber_steps() {
    return Span { start: @cut_before(step), end: @cut_before(step + 1) }
  }

  middle = @sequence.start + piece_at_middle(step, @step_count, @sequence.size())
  Span { start: middle, end: middle + 1 }
}
