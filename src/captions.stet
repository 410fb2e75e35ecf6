// Places captions in their regions, in the order asked for, so that none collide.

part proofs/captions

import ./candidates { Candidates, is_better_spot }
import ./crowd { Crowd }
import ./curve { Curve }
import ./geometry { Extent, Rect }
import ./rects { encloses, is_in_grid, share_cells }
import ./region { Region, are_in_order, is_inside }
import ./room { Room }
import ./spots { Corners, has_size }

// Asks for one caption in the region of the range with this index. Its sizes come best first.
// `old_place` is the rectangle that the caption had last time, which it keeps if it can.
pub data Request { range: Int, sizes: List<Extent>, old_place: Rect? = none }

// Where a caption goes, and the index of the request's size that it has.
pub data Caption { rect: Rect, size: Int }

pub type Answer =
  | placed(Caption)
  // The range is a small one.
  | no_region
  // None of the sizes fits in the region, even with no other captions.
  | too_large
  // Some size fits, but earlier captions are in the way.
  | crowded_out

pub data BadGap { gap: Int }

BadGap is Shown {
  fn text(self) -> Text {
    "the gap between captions can't be {@gap}, since that's negative"
  }
}

// Each case holds the index of the request that's at fault. `side_below_one` has the size's too.
pub type BadRequest = unknown_range(Int) | no_sizes(Int) | side_below_one(Int, Int)

BadRequest is Shown {
  fn text(self) -> Text {
    match self {
      :unknown_range(i) => "request {i} has an index that isn't a range's"
      :no_sizes(i) => "request {i} has no sizes"
      :side_below_one(i, size) => "size {size} of request {i} has a side below 1"
    }
  }
}

pub spec fn is_valid(request: Request, range_count: Int) -> Bool {
  0 <= request.range < range_count and request.sizes.size >= 1 and have_cells(request.sizes)
}

spec fn have_cells(sizes: [Extent]) -> Bool {
  every size in sizes { size.width >= 1 and size.height >= 1 }
}

// Whether a fault names the first request that has any, and the first thing that's wrong with it.
pub spec fn is_first_fault(fault: BadRequest, requests: [Request], range_count: Int) -> Bool {
  i = match fault {
    :unknown_range(at) | :no_sizes(at) | :side_below_one(at, _) => at
  }

  request = requests.get(i) else return false
  is_known = 0 <= request.range < range_count
  (every earlier in requests[..i] { is_valid(earlier, range_count) }) and match fault {
    :unknown_range(_) => not is_known
    :no_sizes(_) => is_known and request.sizes.size == 0
    :side_below_one(_, j) => is_known
      and request.sizes.get(j) is some(size)
      and min(size.width, size.height) < 1
      and have_cells(request.sizes[..j])
  }
}

// Whether each request has the answer that the rules give it, after those that come before it.
pub spec fn are_right(
  answers: [Answer],
  requests: [Request],
  gap: Int,
  curve: Curve,
  regions: [Region],
) -> Bool {
  answers.size == requests.size and every i, answer in answers {
    is_right(answer, requests[i], answers[..i], gap, curve, regions)
  }
}

spec fn is_right(
  answer: Answer,
  request: Request,
  earlier: [Answer],
  gap: Int,
  curve: Curve,
  regions: [Region],
) -> Bool {
  opaque

  (answer is :no_region) == (every region in regions { region.range != request.range })
    and every region in regions {
      if region.range == request.range { is_right_in(answer, request, earlier, gap, curve, region) }
    }
}

spec fn is_right_in(
  answer: Answer,
  request: Request,
  earlier: [Answer],
  gap: Int,
  curve: Curve,
  region: Region,
) -> Bool {
  if request.old_place is some(place)
      and (any size in request.sizes { is_spot(place, size, curve, region) })
      and is_free(place, earlier, gap) {
    answer is :placed(caption) and caption.rect == place and has_first_match(caption, request.sizes)
  } else {
    is_right_afresh(answer, request.sizes, earlier, gap, curve, region)
  }
}

// Whether a caption names the first of the sizes that its rectangle has.
spec fn has_first_match(caption: Caption, sizes: [Extent]) -> Bool {
  sizes.get(caption.size) is some(size)
    and has_size(caption.rect, size)
    and every other in sizes[..caption.size] { not has_size(caption.rect, other) }
}

// The rules for a request that has no old place to keep.
spec fn is_right_afresh(
  answer: Answer,
  sizes: [Extent],
  earlier: [Answer],
  gap: Int,
  curve: Curve,
  region: Region,
) -> Bool {
  // Every free spot of every size loses to the caption, so there are none if there's no caption.
  (every i, size in sizes {
    every spot: Rect {
      if is_spot(spot, size, curve, region) and is_free(spot, earlier, gap) {
        answer is :placed(caption)
          and (caption.size < i
            or (caption.size == i and not is_better_spot(spot, caption.rect, region.label)))
      }
    }
  })
    and match answer {
      :placed(caption) => sizes.get(caption.size) is some(size)
        and is_spot(caption.rect, size, curve, region)
        and is_free(caption.rect, earlier, gap)
      :crowded_out => any_has_a_spot(sizes, curve, region)
      :too_large => not any_has_a_spot(sizes, curve, region)
      :no_region => false
    }
}

spec fn is_spot(rect: Rect, size: Extent, curve: Curve, region: Region) -> Bool {
  has_size(rect, size) and is_inside(curve, region.steps, rect)
}

spec fn any_has_a_spot(sizes: [Extent], curve: Curve, region: Region) -> Bool {
  any size in sizes {
    any spot: Rect { is_spot(spot, size, curve, region) }
  }
}

spec fn is_free(spot: Rect, earlier: [Answer], gap: Int) -> Bool {
  every answer in earlier {
    if answer is :placed(caption) { are_apart(spot, caption.rect, gap) }
  }
}

// Whether at least `gap` whole columns, or whole rows, lie between two rectangles.
spec fn are_apart(a: Rect, b: Rect, gap: Int) -> Bool {
  a.x + a.width + gap <= b.x
    or b.x + b.width + gap <= a.x
    or a.y + a.height + gap <= b.y
    or b.y + b.height + gap <= a.y
}

pub fn check_requests(requests: [Request], range_count: Int) fails BadRequest {
  claim succeeds == every request in requests { is_valid(request, range_count) }
  claim if fails fault { is_first_fault(fault, requests, range_count) }

  for i, request in requests {
    if not (0 <= request.range < range_count) { fail :unknown_range(i) }
    if request.sizes.is_empty() { fail :no_sizes(i) }
    if request.sizes.find_where(size => size.width < 1 or size.height < 1) is some(size) {
      fail :side_below_one(i, size)
    }
  }
}

pub spec fn can_be_searched(curve: Curve, regions: [Region]) -> Bool {
  are_in_order(regions) and every region in regions { is_inside(curve, region.steps, region.label) }
}

internal fn answer_requests(
  curve: Curve,
  regions: [Region],
  requests: [Request],
  gap: Int,
) -> List<Answer> {
  proved require can_be_searched(curve, regions)
  proved require gap >= 0
  proved require every request in requests { request.sizes.size >= 1 and have_cells(request.sizes) }
  claim never panics except ["deep recursion"]
  claim terminates
  claim are_right(result, requests, gap, curve, regions)

  var board = Board.new(curve, gap)
  for i, request in requests {
    // An answer is judged by those before it alone, so a later one can't make it wrong.
    invariant are_right(board.answers, requests[..i], gap, curve, regions)

    answer = board.answer(request, regions)
    board.record(answer)
  }

  board.answers
}

// The answers so far, and the cells that their captions keep from later ones.
type Board { curve: Curve, gap: Int, answers: List<Answer>, crowd: Crowd }
  claim @crowd.grid == @curve.grid()
  claim @gap >= 0 and every spot: Rect {
    if is_in_grid(@curve.grid(), spot) { @crowd.blocks(spot) == not is_free(spot, @answers, @gap) }
  }

fn Board.new(curve: Curve, gap: Int) -> Board {
  proved require gap >= 0

  Board { curve, gap, answers: [], crowd: Crowd.new(curve.grid()) }
}

fn Board.answer(edit self, request: Request, regions: [Region]) -> Answer {
  proved require can_be_searched(@curve, regions)
  proved require request.sizes.size >= 1 and have_cells(request.sizes)
  claim never panics except ["deep recursion"]
  claim terminates
  claim @answers == old @answers and @curve == old @curve and @gap == old @gap
  claim is_right(result, request, @answers, @gap, @curve, regions)
  claim if result is :placed(caption) { is_in_grid(@curve.grid(), caption.rect) }

  region = find_region(regions, request.range) else return :no_region
  prove every spot: Rect {
    if is_inside(@curve, region.steps, spot) { is_in_grid(@curve.grid(), spot) }
  }

  if request.old_place is none and @centered(request.sizes[0], region.label) is some(rect) {
    return :placed(Caption { rect, size: 0 })
  }

  room = Room.new(@curve, region.steps, region.label)
  if request.old_place is some(rect)
      and request.sizes.find(Extent { width: rect.width, height: rect.height }) is some(size)
      and room.is_free_spot(rect, @crowd) {
    return :placed(Caption { rect, size })
  }

  for i, size in request.sizes {
    invariant every tried in request.sizes[..i] {
      every spot: Rect {
        if is_spot(spot, tried, @curve, region) { @crowd.blocks(spot) }
      }
    }

    if room.best_spot(size, edit @crowd) is some(rect) { return :placed(Caption { rect, size: i }) }
  }

  if request.sizes.any(size => room.has_spot(size)) { :crowded_out } else { :too_large }
}

// The best spot of a size in the whole grid, if it's free and inside the label. Most names have
// that one, and finding it doesn't need the region's walls, which are most of a request's time.
fn Board.centered(self, size: Extent, label: Rect) -> Rect? {
  proved require size.width >= 1 and size.height >= 1 and is_in_grid(@curve.grid(), label)
  claim never panics except ["deep recursion"]
  claim terminates
  claim if result is some(best) {
    has_size(best, size)
      and encloses(label, best)
      and not @crowd.blocks(best)
      and every spot: Rect {
        if has_size(spot, size) and is_in_grid(@curve.grid(), spot) {
          not is_better_spot(spot, best, label)
        }
      }
  }

  if size.width > label.width or size.height > label.height { return none }
  spot = Candidates.new(Corners.within(@crowd.grid, size), size, label).spot
  if @crowd.in_the_way_of(spot) is none { spot } else { none }
}

fn Board.record(edit self, answer: Answer) {
  proved require if answer is :placed(caption) { is_in_grid(@curve.grid(), caption.rect) }
  claim @answers == old @answers + [answer] and @curve == old @curve and @gap == old @gap

  if answer is :placed(caption) { @crowd.add(with_margin(caption.rect, @gap, @curve)) }
  @answers.push(answer)
}

fn find_region(regions: [Region], range: Int) -> read Region? {
  proved require are_in_order(regions)
  claim never panics
  claim if result is some(found) { regions.has(found) and found.range == range }
  claim every region in regions {
    if region.range == range { result == region }
  }

  region = try regions.get(regions.partition_point(region => region.range < range))
  if region.range == range { region } else { none }
}

// The cells of the grid that a caption keeps from later ones: its own, and those in the gap.
fn with_margin(rect: Rect, gap: Int, curve: Curve) -> Rect {
  proved require gap >= 0 and is_in_grid(curve.grid(), rect)
  claim never panics
  claim is_in_grid(curve.grid(), result)
  claim every spot: Rect {
    if is_in_grid(curve.grid(), spot) {
      share_cells(result, spot) == not are_apart(spot, rect, gap)
    }
  }

  (left, top) = (min(gap, rect.x), min(gap, rect.y))
  right = min(gap, curve.width - rect.x - rect.width)
  bottom = min(gap, curve.height - rect.y - rect.height)
  Rect {
    x: rect.x - left,
    y: rect.y - top,
    width: left + rect.width + right,
    height: top + rect.height + bottom,
  }
}
