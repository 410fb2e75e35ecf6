// Places captions in their regions, in the order asked for, so that none collide.

import ./curve { Curve }
import ./geometry { Extent, Rect }
import ./obstacles { Obstacles }
import ./region { Region }
import ./room { Room }

// Asks for one caption in the region of the range with this index. Its sizes come best first.
pub data Request { range: Int, sizes: List<Extent> }

// Where a caption goes, and the index of the request's size that it has.
pub data Caption { rect: Rect, size: Int }

pub type Answer =
  | placed(Caption)
  // The range is a small one.
  | no_region
  // None of the sizes fits in the region, even with no other captions.
  | too_large
  // Some size fits, but earlier captions are in the way.
  | crowded_out

pub data BadGap { gap: Int }

BadGap is Shown {
  fn text(self) -> Text {
    "the gap between captions can't be {@gap}, since that's negative"
  }
}

// Each case holds the index of the request that's at fault. `side_below_one` has the size's too.
pub type BadRequest = unknown_range(Int) | no_sizes(Int) | side_below_one(Int, Int)

BadRequest is Shown {
  fn text(self) -> Text {
    match self {
      :unknown_range(i) => "request {i} has an index that isn't a range's"
      :no_sizes(i) => "request {i} has no sizes"
      :side_below_one(i, size) => "size {size} of request {i} has a side below 1"
    }
  }
}

pub fn check_requests(requests: [Request], range_count: Int) fails BadRequest {
  for i, request in requests {
    if not (0 <= request.range < range_count) { fail :unknown_range(i) }
    if request.sizes.is_empty() { fail :no_sizes(i) }
    if request.sizes.find_where(size => size.width < 1 or size.height < 1) is some(size) {
      fail :side_below_one(i, size)
    }
  }
}

internal fn answer_requests(
  curve: Curve,
  regions: [Region],
  requests: [Request],
  gap: Int,
) -> List<Answer> {
  grid = Rect { x: 0, y: 0, width: curve.width, height: curve.height }
  var answers = List<Answer>(), taken = Obstacles.new(grid)
  for request in requests {
    answer: Answer = match find_region(regions, request.range) {
      some(region) => answer_in(Room.new(curve, region.steps, region.label), request.sizes, taken)
      none => :no_region
    }

    if answer is :placed(caption) { taken.add(with_margin(caption.rect, gap, grid)) }
    answers.push(answer)
  }

  answers
}

fn find_region(regions: [Region], range: Int) -> read Region? {
  region = try regions.get(regions.partition_point(region => region.range < range))
  if region.range == range { region } else { none }
}

fn answer_in(room: Room, sizes: [Extent], taken: Obstacles) -> Answer {
  for i, size in sizes {
    if room.best_spot(size, taken) is some(rect) { return :placed(Caption { rect, size: i }) }
  }

  if sizes.any(size => room.has_spot(size)) { :crowded_out } else { :too_large }
}

// The cells of the grid that a caption keeps from later ones: its own, and those in the gap.
fn with_margin(rect: Rect, gap: Int, grid: Rect) -> Rect {
  (left, top) = (min(gap, rect.x), min(gap, rect.y))
  right = min(gap, grid.width - rect.x - rect.width)
  bottom = min(gap, grid.height - rect.y - rect.height)
  Rect {
    x: rect.x - left,
    y: rect.y - top,
    width: left + rect.width + right,
    height: top + rect.height + bottom,
  }
}
