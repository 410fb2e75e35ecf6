// The harm that placing captions must never do. These are stated without the rules in
// caption_rules.stet, so that they don't share a slip with those.

part of layout

// Each of a caption's cells is one of its own range's.
pub proof fn a_caption_stays_in_its_region(
  map: Layout,
  requests: [Request],
  gap: Int,
  i: Int,
  cell: Cell,
) {
  claim if map.place_captions(requests, gap) returns answers
      and answers.get(i) is some(:placed(caption))
      and caption.rect.has(cell) {
    map.curve.step_at(cell) is some(step)
      and any region in map.regions { region.range == requests[i].range and region.steps.has(step) }
  }
}

// Any two cells of different captions have at least the gap between them, across or down.
pub proof fn captions_never_collide(
  map: Layout,
  requests: [Request],
  gap: Int,
  i: Int,
  j: Int,
  a: Cell,
  b: Cell,
) {
  claim if map.place_captions(requests, gap) returns answers
      and i != j
      and answers.get(i) is some(:placed(first))
      and answers.get(j) is some(:placed(second))
      and first.rect.has(a)
      and second.rect.has(b) {
    a != b and (a.x - b.x > gap or b.x - a.x > gap or a.y - b.y > gap or b.y - a.y > gap)
  }
}

// If a request is left out, then wherever one of its sizes would fit in its region, some cell of an
// earlier caption is too near.
pub proof fn nothing_is_left_out_needlessly(
  map: Layout,
  requests: [Request],
  gap: Int,
  i: Int,
  region: Region,
  spot: Rect,
) {
  require 0 <= i < requests.size and map.regions.has(region) and region.range == requests[i].range
  require requests[i].sizes.has(Extent { width: spot.width, height: spot.height })
  require is_inside(map.curve, region.steps, spot)
  claim if map.place_captions(requests, gap) returns answers and answers[i] is not :placed(_) {
    answers[i] is :crowded_out and any earlier in answers[..i] {
      earlier is :placed(caption) and is_too_near(spot, caption.rect, gap)
    }
  }
}

spec fn is_too_near(a: Rect, b: Rect, gap: Int) -> Bool {
  max(a.x, b.x) - min(a.x + a.width, b.x + b.width) < gap
    and max(a.y, b.y) - min(a.y + a.height, b.y + b.height) < gap
}

// A request is only told that there's no region if its range is a small one.
pub proof fn only_a_small_range_has_no_region(
  width: Int,
  height: Int,
  sequence: Span,
  ranges: [Range],
  requests: [Request],
  gap: Int,
) {
  claim if Layout.new(width, height, sequence, ranges) returns map
      and map.place_captions(requests, gap) returns answers {
    every i, request in requests {
      (answers[i] is :no_region)
        == not fills_a_cell(ranges[request.range], sequence, width * height)
    }
  }
}

// Adding requests at the end changes no earlier answer.
pub proof fn a_caption_never_moves(map: Layout, requests: [Request], longer: [Request], gap: Int) {
  require requests.is_prefix_of(longer)
  claim if map.place_captions(requests, gap) returns answers
      and map.place_captions(longer, gap) returns more {
    answers.is_prefix_of(more)
  }

  if map.place_captions(requests, gap) returns answers
      and map.place_captions(longer, gap) returns more {
    caption_rules.answers_agree(
      answers, more, requests, longer, requests.size, gap, map.curve, map.regions,
    )
  }
}

// If a caption leaves an old place that still has one of its sizes and is still in its region, then
// some cell of an earlier caption is too near to that place.
pub proof fn nothing_jumps_needlessly(
  map: Layout,
  requests: [Request],
  gap: Int,
  i: Int,
  region: Region,
  place: Rect,
) {
  require 0 <= i < requests.size and map.regions.has(region) and region.range == requests[i].range
  require requests[i].old_place == place and is_inside(map.curve, region.steps, place)
  require requests[i].sizes.has(Extent { width: place.width, height: place.height })
  claim if map.place_captions(requests, gap) returns answers {
    (answers[i] is :placed(kept) and kept.rect == place) or any earlier in answers[..i] {
      earlier is :placed(caption) and is_too_near(place, caption.rect, gap)
    }
  }
}

// Asking again, with each placed caption's rectangle as its old place, changes no answer. It
// doesn't matter what old places the other requests have, or what any had the first time.
pub proof fn asking_again_changes_nothing(
  map: Layout,
  requests: [Request],
  again: [Request],
  gap: Int,
) {
  claim if map.place_captions(requests, gap) returns answers
      and caption_rules.is_redraw(again, requests, answers) {
    map.place_captions(again, gap) returns redrawn and redrawn == answers
  }

  if map.place_captions(requests, gap) returns answers
      and caption_rules.is_redraw(again, requests, answers)
      and map.place_captions(again, gap) returns redrawn {
    caption_rules.answers_stay_right(answers, requests, again, gap, map.curve, map.regions)
    caption_rules.answers_agree(
      answers, redrawn, again, again, again.size, gap, map.curve, map.regions,
    )
  }
}
