// Which answer each request for a caption has to get. Only claims use these, and none of it runs.

part proofs/caption_rules

import ./candidates { is_better_spot }
import ./captions { Answer, Caption, Request }
import ./curve { Curve }
import ./geometry { Extent, Rect }
import ./region { Region, is_inside }
import ./spots { has_size }

// Whether each request has the answer that the rules give it, after those that come before it.
pub spec fn are_right(
  answers: [Answer],
  requests: [Request],
  gap: Int,
  curve: Curve,
  regions: [Region],
) -> Bool {
  answers.size == requests.size and every i, answer in answers {
    is_right(answer, requests[i], answers[..i], gap, curve, regions)
  }
}

pub spec fn is_right(
  answer: Answer,
  request: Request,
  earlier: [Answer],
  gap: Int,
  curve: Curve,
  regions: [Region],
) -> Bool {
  opaque

  (answer is :no_region) == (every region in regions { region.range != request.range })
    and every region in regions {
      if region.range == request.range { is_right_in(answer, request, earlier, gap, curve, region) }
    }
}

spec fn is_right_in(
  answer: Answer,
  request: Request,
  earlier: [Answer],
  gap: Int,
  curve: Curve,
  region: Region,
) -> Bool {
  if request.old_place is some(place)
      and (any size in request.sizes { is_spot(place, size, curve, region) })
      and is_free(place, earlier, gap) {
    answer is :placed(caption) and caption.rect == place and has_first_match(caption, request.sizes)
  } else {
    is_right_afresh(answer, request.sizes, earlier, gap, curve, region)
  }
}

// Whether a caption names the first of the sizes that its rectangle has.
spec fn has_first_match(caption: Caption, sizes: [Extent]) -> Bool {
  sizes.get(caption.size) is some(size)
    and has_size(caption.rect, size)
    and every other in sizes[..caption.size] { not has_size(caption.rect, other) }
}

// The rules for a request that has no old place to keep.
spec fn is_right_afresh(
  answer: Answer,
  sizes: [Extent],
  earlier: [Answer],
  gap: Int,
  curve: Curve,
  region: Region,
) -> Bool {
  // Every free spot of every size loses to the caption, so there are none if there's no caption.
  (every i, size in sizes {
    every spot: Rect {
      if is_spot(spot, size, curve, region) and is_free(spot, earlier, gap) {
        answer is :placed(caption)
          and (caption.size < i
            or (caption.size == i and not is_better_spot(spot, caption.rect, region.label)))
      }
    }
  })
    and match answer {
      :placed(caption) => sizes.get(caption.size) is some(size)
        and is_spot(caption.rect, size, curve, region)
        and is_free(caption.rect, earlier, gap)
      :crowded_out => any_has_a_spot(sizes, curve, region)
      :too_large => not any_has_a_spot(sizes, curve, region)
      :no_region => false
    }
}

spec fn is_spot(rect: Rect, size: Extent, curve: Curve, region: Region) -> Bool {
  has_size(rect, size) and is_inside(curve, region.steps, rect)
}

spec fn any_has_a_spot(sizes: [Extent], curve: Curve, region: Region) -> Bool {
  any size in sizes {
    any spot: Rect { is_spot(spot, size, curve, region) }
  }
}

pub spec fn is_free(spot: Rect, earlier: [Answer], gap: Int) -> Bool {
  every answer in earlier {
    if answer is :placed(caption) { are_apart(spot, caption.rect, gap) }
  }
}

// Whether at least `gap` whole columns, or whole rows, lie between two rectangles.
pub spec fn are_apart(a: Rect, b: Rect, gap: Int) -> Bool {
  a.x + a.width + gap <= b.x
    or b.x + b.width + gap <= a.x
    or a.y + a.height + gap <= b.y
    or b.y + b.height + gap <= a.y
}
