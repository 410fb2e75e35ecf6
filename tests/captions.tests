// Captions on random layouts. src/captions.tests has an example of each rule.

import random
import regions { Extent, Layout, Range, Rect, Request, Span }
import /src/generators { any_curve, any_scale }
import /src/plain { answers_by_trying, is_covered_by, likely_spots, region_of, spots_in }
import ./samples { Sample, Side, large_sample, sample }

// Requests for any of the ranges. Their sizes run from one cell to a little more than the label.
fn Sample.any_requests(self, count: Int, edit rng: random.Rng) -> List<Request> {
  if @given.is_empty() { return [] }
  List.filled_by(count, _ => {
    range = rng.below(@given.size)
    label = region_of(@map, range)?.label
    (width, height) = (label?.width else 1, label?.height else 1)
    sizes = List.filled_by(1 + rng.below(3), _ => Extent {
      width: any_side(edit rng, width + width / 4 + 1),
      height: any_side(edit rng, height + height / 4 + 1),
    })

    Request { range, sizes }
  })
}

fn any_side(edit rng: random.Rng, limit: Int) -> Int {
  if rng.below(3) == 0 { any_scale(edit rng, limit) } else { 1 + rng.below(limit) }
}

// Gives most of the requests an old place, on or beside their region's label. Most of those have
// one of their own request's sizes.
fn Sample.with_any_old_places(self, requests: [Request], edit rng: random.Rng) -> List<Request> {
  requests.map(request => {
    if rng.below(4) == 0 { return request }
    sizes = if rng.below(8) == 0 { requests[rng.below(requests.size)].sizes } else { request.sizes }
    Extent { width, height } = sizes[rng.below(sizes.size)]
    label = region_of(@map, request.range)?.label
      else Rect { x: 0, y: 0, width: @map.curve.width, height: @map.curve.height }
    x = any_start(edit rng, label.x, label.x + label.width - width)
    y = any_start(edit rng, label.y, label.y + label.height - height)
    Request { ..request, old_place: Rect { x, y, width, height } }
  })
}

// A number between two others, or now and then one that's just outside them.
fn any_start(edit rng: random.Rng, a: Int, b: Int) -> Int {
  if rng.below(4) == 0 {
    return if rng.below(2) == 0 { min(a, b) - 1 } else { max(a, b) + 1 }
  }

  min(a, b) + rng.below((a - b).abs() + 1)
}

test "captions go where trying every cell puts them" (width: Side, height: Side, seed: u64) {
  var rng = random.new(seed)
  case = sample(width, height, seed)
  fresh = case.any_requests(30, edit rng)
  requests = if each(false, true) { case.with_any_old_places(fresh, edit rng) } else { fresh }
  gap = each(0, 1, 2 + rng.below(12))
  expect case.map.place_captions(requests, gap)
    == answers_by_trying(case.map, requests, gap, (region, size, _) => {
      spots_in(case.cells(region.range), size)
    })
}

test "on a grid of any size, captions go where trying every likely spot puts them" (seed: u64) {
  var rng = random.new(seed)
  curve = any_curve(edit rng)
  case = large_sample(curve.width, curve.height, edit rng)
  fresh = case.any_requests(6, edit rng)
  requests = if each(false, true) { case.with_any_old_places(fresh, edit rng) } else { fresh }
  gap = any_scale(edit rng, max(curve.width, curve.height)) - 1
  expect case.map.place_captions(requests, gap)
    == answers_by_trying(case.map, requests, gap, (region, size, placed) => {
      rects = curve.rects_of(region.steps)
      likely_spots(region, size, placed, gap).filter(spot => is_covered_by(spot, rects))
    })
}

test "adding requests at the end changes no earlier answer" (width: Side, height: Side, seed: u64) {
  var rng = random.new(seed)
  case = sample(width, height, seed)
  fresh = case.any_requests(20, edit rng)
  requests = if each(false, true) { case.with_any_old_places(fresh, edit rng) } else { fresh }
  (gap, count) = (rng.below(3), rng.below(requests.size + 1))
  expect case.map.place_captions(requests[..count], gap)
    == case.map.place_captions(requests, gap)[..count]
}

test "asking again from the places that were given changes no answer" (
  width: Side,
  height: Side,
  seed: u64,
) {
  var rng = random.new(seed)
  case = sample(width, height, seed)
  fresh = case.any_requests(20, edit rng)
  var requests = if each(false, true) { case.with_any_old_places(fresh, edit rng) } else { fresh }
  gap = rng.below(3)
  answers = case.map.place_captions(requests, gap)
  for i, answer in answers {
    if answer is :placed(caption) { requests[i].old_place = caption.rect }
  }

  expect case.map.place_captions(requests, gap) == answers
}

test "any requests are answered or refused, without a panic" (requests: List<Request>, gap: Int) {
  map = Layout.new(5, 3, Span { start: 0, end: 9 }, [Range { start: 1, end: 9 }])
  answers = map.place_captions(requests, gap) catch _ { return }
  expect answers.size == requests.size
}
