test "a span gets the steps whose middles fall inside it" {
  (length, step_count) = (each(1..=12), each(1..=12))
  scale = Scale.new(Span { start: -3, end: length - 3 }, step_count)
  for start in 0..=length {
    for end in start..=length {
      share = scale.share_of(Span { start: start - 3, end: end - 3 })
      for step in 0..step_count {
        middle = (2 * step + 1) * length
        expect share.has(step) == (2 * start * step_count <= middle < 2 * end * step_count)
      }
    }
  }
}

test "a span is too small if it's shorter than a step's share, wherever it is" {
  scale = Scale.new(Span { start: 0, end: 100 }, 10)
  start = each(0..=90)
  expect scale.is_too_small(Span { start, end: start + 9 })
  expect not scale.is_too_small(Span { start, end: start + 10 })
}

test "the longest sequence is shared out exactly" {
  scale = Scale.new(Span { start: Int.min_value(), end: -1 }, 1 << 61)
  expect scale.share_of(scale.sequence) == Span { start: 0, end: 1 << 61 }
  expect scale.share_of(Span { start: -9, end: -5 })
    == Span { start: (1 << 61) - 2, end: (1 << 61) - 1 }
}

test is_measurable {
  Span { start: 0, end: Int.max_value() }  => true
  Span { start: -1, end: Int.max_value() } => false
  Span { start: 4, end: 4 }                => false
  Span { start: 4, end: 3 }                => false
}
