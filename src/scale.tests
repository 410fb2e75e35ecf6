test "a span gets the steps whose middles fall inside it" {
  (length, step_count) = (each(1..=12), each(1..=12))
  scale = Scale.new(Span { start: -3, end: length - 3 }, step_count)
  for start in 0..=length {
    for end in start..=length {
      share = scale.share_of(Span { start: start - 3, end: end - 3 })
      for step in 0..step_count {
        middle = (2 * step + 1) * length
        expect share.has(step) == (2 * start * step_count <= middle < 2 * end * step_count)
      }
    }
  }
}

test "a span is too small if it's shorter than a step's share, wherever it is" {
  scale = Scale.new(Span { start: 0, end: 100 }, 10)
  start = each(0..=90)
  expect scale.is_too_small(Span { start, end: start + 9 })
  expect not scale.is_too_small(Span { start, end: start + 10 })
}

test "the longest sequence is shared out exactly" {
  scale = Scale.new(Span { start: Int.min_value(), end: -1 }, 1 << 61)
  expect scale.share_of(scale.sequence) == Span { start: 0, end: 1 << 61 }
  expect scale.share_of(Span { start: -9, end: -5 })
    == Span { start: (1 << 61) - 2, end: (1 << 61) - 1 }
}

test is_measurable {
  Span { start: 0, end: Int.max_value() }  => true
  Span { start: -1, end: Int.max_value() } => false
  Span { start: 4, end: 4 }                => false
  Span { start: 4, end: 3 }                => false
}

fn positions_by_step(scale: Scale) -> List<(Int, Int)> {
  List.filled_by(
    scale.step_count,
    step => (scale.positions_at(step).start, scale.positions_at(step).end),
  )
}

test "steps show even runs of positions, until a span is aligned" {
  var scale = Scale.new(Span { start: 100, end: 140 }, 4)
  expect positions_by_step(scale) == [(100, 110), (110, 120), (120, 130), (130, 140)]
  scale.align_to(Span { start: 107, end: 133 })
  expect positions_by_step(scale) == [(100, 107), (107, 120), (120, 133), (133, 140)]
}

test "where steps outnumber positions, several show the same one" {
  scale = Scale.new(Span { start: 7, end: 9 }, 5)
  expect positions_by_step(scale) == [(7, 8), (7, 8), (8, 9), (8, 9), (8, 9)]
  expect scale.steps_at(8) == Span { start: 2, end: 5 }
}

test "an aligned span's positions are all shown by its own steps" {
  (length, step_count) = (each(1..=14), each(1..=9))
  for start in 0..length {
    for end in start + 1..=length {
      var scale = Scale.new(Span { start: 0, end: length }, step_count)
      span = Span { start, end }
      if scale.is_too_small(span) { continue }
      scale.align_to(span)
      for position in start..end {
        expect scale.share_of(span).encloses(scale.steps_at(position))
      }
    }
  }
}
