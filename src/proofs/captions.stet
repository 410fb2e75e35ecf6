// Why the rules leave no choice: a request has just one right answer.

part of captions

pub proof fn answers_agree(
  answers: [Answer],
  more: [Answer],
  requests: [Request],
  longer: [Request],
  count: Int,
  gap: Int,
  curve: Curve,
  regions: [Region],
) {
  require requests.is_prefix_of(longer) and 0 <= count <= requests.size
  require are_right(answers, requests, gap, curve, regions)
    and are_right(more, longer, gap, curve, regions)
  decreases count
  claim answers[..count] == more[..count]

  if count > 0 {
    last = count - 1
    answers_agree(answers, more, requests, longer, last, gap, curve, regions)
  }
}
