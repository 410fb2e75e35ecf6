// Why the rules leave no choice: a request has just one right answer.

part of caption_rules

pub proof fn answers_agree(
  answers: [Answer],
  more: [Answer],
  requests: [Request],
  longer: [Request],
  count: Int,
  gap: Int,
  curve: Curve,
  regions: [Region],
) {
  require requests.is_prefix_of(longer) and 0 <= count <= requests.size
  require are_right(answers, requests, gap, curve, regions)
    and are_right(more, longer, gap, curve, regions)
  decreases count
  claim answers[..count] == more[..count]

  if count > 0 {
    last = count - 1
    answers_agree(answers, more, requests, longer, last, gap, curve, regions)
  }
}

// Whether `again` asks for the same captions, with each placed one's rectangle as its old place.
pub spec fn is_redraw(again: [Request], requests: [Request], answers: [Answer]) -> Bool {
  again.size == requests.size and answers.size == requests.size and every i, request in again {
    request.range == requests[i].range
      and request.sizes == requests[i].sizes
      and if answers[i] is :placed(caption) { request.old_place == caption.rect }
  }
}

// A placed caption is a free spot of the first size that it matches, so it's kept. A request that
// was left out has no free spot, so it can't keep any old place.
pub proof fn answers_stay_right(
  answers: [Answer],
  requests: [Request],
  again: [Request],
  gap: Int,
  curve: Curve,
  regions: [Region],
) {
  require are_right(answers, requests, gap, curve, regions) and is_redraw(again, requests, answers)
  claim are_right(answers, again, gap, curve, regions)
}
