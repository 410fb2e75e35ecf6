// The harm that placing captions must never do. These are stated without the rules in
// captions.stet, so that they don't share a slip with those.

part of layout

// Each of a caption's cells is one of its own range's.
pub proof fn a_caption_stays_in_its_region(
  map: Layout,
  requests: [Request],
  gap: Int,
  i: Int,
  cell: Cell,
) {
  claim if map.place_captions(requests, gap) returns answers
      and answers.get(i) is some(:placed(caption))
      and caption.rect.has(cell) {
    map.curve.step_at(cell) is some(step)
      and any region in map.regions { region.range == requests[i].range and region.steps.has(step) }
  }
}

// Any two cells of different captions have at least the gap between them, across or down.
pub proof fn captions_never_collide(
  map: Layout,
  requests: [Request],
  gap: Int,
  i: Int,
  j: Int,
  a: Cell,
  b: Cell,
) {
  claim if map.place_captions(requests, gap) returns answers
      and i != j
      and answers.get(i) is some(:placed(first))
      and answers.get(j) is some(:placed(second))
      and first.rect.has(a)
      and second.rect.has(b) {
    a != b and (a.x - b.x > gap or b.x - a.x > gap or a.y - b.y > gap or b.y - a.y > gap)
  }
}

// If a request is left out, then wherever one of its sizes would fit in its region, some cell of an
// earlier caption is too near.
pub proof fn nothing_is_left_out_needlessly(
  map: Layout,
  requests: [Request],
  gap: Int,
  i: Int,
  region: Region,
  spot: Rect,
) {
  require 0 <= i < requests.size and map.regions.has(region) and region.range == requests[i].range
  require requests[i].sizes.has(Extent { width: spot.width, height: spot.height })
  require is_inside(map.curve, region.steps, spot)
  claim if map.place_captions(requests, gap) returns answers and answers[i] is not :placed(_) {
    answers[i] is :crowded_out and any earlier in answers[..i] {
      earlier is :placed(caption)
        and max(spot.x, caption.rect.x)
            - min(spot.x + spot.width, caption.rect.x + caption.rect.width)
          < gap
        and max(spot.y, caption.rect.y)
            - min(spot.y + spot.height, caption.rect.y + caption.rect.height)
          < gap
    }
  }
}

// A request is only told that there's no region if its range is a small one.
pub proof fn only_a_small_range_has_no_region(
  width: Int,
  height: Int,
  sequence: Span,
  ranges: [Range],
  requests: [Request],
  gap: Int,
) {
  claim if Layout.new(width, height, sequence, ranges) returns map
      and map.place_captions(requests, gap) returns answers {
    every i, request in requests {
      (answers[i] is :no_region)
        == not fills_a_cell(ranges[request.range], sequence, width * height)
    }
  }
}

// Adding requests at the end changes no earlier answer.
pub proof fn a_caption_never_moves(map: Layout, requests: [Request], longer: [Request], gap: Int) {
  require requests.is_prefix_of(longer)
  claim if map.place_captions(requests, gap) returns answers
      and map.place_captions(longer, gap) returns more {
    answers.is_prefix_of(more)
  }

  if map.place_captions(requests, gap) returns answers
      and map.place_captions(longer, gap) returns more {
    captions.answers_agree(
      answers, more, requests, longer, requests.size, gap, map.curve, map.regions,
    )
  }
}
