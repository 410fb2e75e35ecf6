// The requests and answers for captions, and the check that a request can be answered.
// caption_rules.stet says which answer is right, and board.stet finds it.

import ./geometry { Extent, Rect }

// Asks for one caption in the region of the range with this index. Its sizes come best first.
// `old_place` is the rectangle that the caption had last time, which it keeps if it can.
pub data Request { range: Int, sizes: List<Extent>, old_place: Rect? = none }

// Where a caption goes, and the index of the request's size that it has.
pub data Caption { rect: Rect, size: Int }

pub type Answer =
  | placed(Caption)
  // The range is a small one.
  | no_region
  // None of the sizes fits in the region, even with no other captions.
  | too_large
  // Some size fits, but earlier captions are in the way.
  | crowded_out

pub data BadGap { gap: Int }

BadGap is Shown {
  fn text(self) -> Text {
    "the gap between captions can't be {@gap}, since that's negative"
  }
}

// Each case holds the index of the request that's at fault. `side_below_one` has the size's too.
pub type BadRequest = unknown_range(Int) | no_sizes(Int) | side_below_one(Int, Int)

BadRequest is Shown {
  fn text(self) -> Text {
    match self {
      :unknown_range(i) => "request {i} has an index that isn't a range's"
      :no_sizes(i) => "request {i} has no sizes"
      :side_below_one(i, size) => "size {size} of request {i} has a side below 1"
    }
  }
}

pub spec fn is_valid(request: Request, range_count: Int) -> Bool {
  0 <= request.range < range_count and request.sizes.size >= 1 and have_cells(request.sizes)
}

pub spec fn have_cells(sizes: [Extent]) -> Bool {
  every size in sizes { size.width >= 1 and size.height >= 1 }
}

// Whether a fault names the first request that has any, and the first thing that's wrong with it.
pub spec fn is_first_fault(fault: BadRequest, requests: [Request], range_count: Int) -> Bool {
  i = match fault {
    :unknown_range(at) | :no_sizes(at) | :side_below_one(at, _) => at
  }

  request = requests.get(i) else return false
  is_known = 0 <= request.range < range_count
  (every earlier in requests[..i] { is_valid(earlier, range_count) }) and match fault {
    :unknown_range(_) => not is_known
    :no_sizes(_) => is_known and request.sizes.size == 0
    :side_below_one(_, j) => is_known
      and request.sizes.get(j) is some(size)
      and min(size.width, size.height) < 1
      and have_cells(request.sizes[..j])
  }
}

pub fn check_requests(requests: [Request], range_count: Int) fails BadRequest {
  claim succeeds == every request in requests { is_valid(request, range_count) }
  claim if fails fault { is_first_fault(fault, requests, range_count) }

  for i, request in requests {
    if not (0 <= request.range < range_count) { fail :unknown_range(i) }
    if request.sizes.is_empty() { fail :no_sizes(i) }
    if request.sizes.find_where(size => size.width < 1 or size.height < 1) is some(size) {
      fail :side_below_one(i, size)
    }
  }
}
