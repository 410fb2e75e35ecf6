// Places captions in their regions, in the order asked for, so that none collide.

import ./candidates { Candidates, is_better_spot }
import ./caption_rules { are_apart, are_right, is_free, is_right, is_spot }
import ./captions { Answer, Caption, Request, have_cells }
import ./crowd { Crowd }
import ./curve { Curve }
import ./geometry { Extent, Rect }
import ./rects { encloses, is_in_grid, share_cells }
import ./region { Region, are_in_order, is_inside }
import ./room { Room }
import ./spots { Corners, has_size }

pub spec fn can_be_searched(curve: Curve, regions: [Region]) -> Bool {
  are_in_order(regions) and every region in regions { is_inside(curve, region.steps, region.label) }
}

internal fn answer_requests(
  curve: Curve,
  regions: [Region],
  requests: [Request],
  gap: Int,
) -> List<Answer> {
  proved require can_be_searched(curve, regions)
  proved require gap >= 0
  proved require every request in requests { request.sizes.size >= 1 and have_cells(request.sizes) }
  claim never panics except ["deep recursion"]
  claim terminates
  claim are_right(result, requests, gap, curve, regions)

  var board = Board.new(curve, gap)
  for i, request in requests {
    // An answer is judged by those before it alone, so a later one can't make it wrong.
    invariant are_right(board.answers, requests[..i], gap, curve, regions)

    answer = board.answer(request, regions)
    board.record(answer)
  }

  board.answers
}

// The answers so far, and the cells that their captions keep from later ones.
type Board { curve: Curve, gap: Int, answers: List<Answer>, crowd: Crowd }
  claim @crowd.grid == @curve.grid()
  claim @gap >= 0 and every spot: Rect {
    if is_in_grid(@curve.grid(), spot) { @crowd.blocks(spot) == not is_free(spot, @answers, @gap) }
  }

fn Board.new(curve: Curve, gap: Int) -> Board {
  proved require gap >= 0

  Board { curve, gap, answers: [], crowd: Crowd.new(curve.grid()) }
}

fn Board.answer(edit self, request: Request, regions: [Region]) -> Answer {
  proved require can_be_searched(@curve, regions)
  proved require request.sizes.size >= 1 and have_cells(request.sizes)
  claim never panics except ["deep recursion"]
  claim terminates
  claim @answers == old @answers and @curve == old @curve and @gap == old @gap
  claim is_right(result, request, @answers, @gap, @curve, regions)
  claim if result is :placed(caption) { is_in_grid(@curve.grid(), caption.rect) }

  region = find_region(regions, request.range) else return :no_region
  prove every spot: Rect {
    if is_inside(@curve, region.steps, spot) { is_in_grid(@curve.grid(), spot) }
  }

  if request.old_place is none and @centered(request.sizes[0], region.label) is some(rect) {
    return :placed(Caption { rect, size: 0 })
  }

  room = Room.new(@curve, region.steps, region.label)
  if request.old_place is some(rect)
      and request.sizes.find(Extent { width: rect.width, height: rect.height }) is some(size)
      and room.is_free_spot(rect, @crowd) {
    return :placed(Caption { rect, size })
  }

  for i, size in request.sizes {
    invariant every tried in request.sizes[..i] {
      every spot: Rect {
        if is_spot(spot, tried, @curve, region) { @crowd.blocks(spot) }
      }
    }

    if room.best_spot(size, edit @crowd) is some(rect) { return :placed(Caption { rect, size: i }) }
  }

  if request.sizes.any(size => room.has_spot(size)) { :crowded_out } else { :too_large }
}

// The best spot of a size in the whole grid, if it's free and inside the label. Most names have
// that one, and finding it doesn't need the region's walls, which are most of a request's time.
fn Board.centered(self, size: Extent, label: Rect) -> Rect? {
  proved require size.width >= 1 and size.height >= 1 and is_in_grid(@curve.grid(), label)
  claim never panics except ["deep recursion"]
  claim terminates
  claim if result is some(best) {
    has_size(best, size)
      and encloses(label, best)
      and not @crowd.blocks(best)
      and every spot: Rect {
        if has_size(spot, size) and is_in_grid(@curve.grid(), spot) {
          not is_better_spot(spot, best, label)
        }
      }
  }

  if size.width > label.width or size.height > label.height { return none }
  spot = Candidates.new(Corners.within(@crowd.grid, size), size, label).spot
  if @crowd.in_the_way_of(spot) is none { spot } else { none }
}

fn Board.record(edit self, answer: Answer) {
  proved require if answer is :placed(caption) { is_in_grid(@curve.grid(), caption.rect) }
  claim @answers == old @answers + [answer] and @curve == old @curve and @gap == old @gap

  if answer is :placed(caption) { @crowd.add(with_margin(caption.rect, @gap, @curve)) }
  @answers.push(answer)
}

fn find_region(regions: [Region], range: Int) -> read Region? {
  proved require are_in_order(regions)
  claim never panics
  claim if result is some(found) { regions.has(found) and found.range == range }
  claim every region in regions {
    if region.range == range { result == region }
  }

  region = try regions.get(regions.partition_point(region => region.range < range))
  if region.range == range { region } else { none }
}

// The cells of the grid that a caption keeps from later ones: its own, and those in the gap.
fn with_margin(rect: Rect, gap: Int, curve: Curve) -> Rect {
  proved require gap >= 0 and is_in_grid(curve.grid(), rect)
  claim never panics
  claim is_in_grid(curve.grid(), result)
  claim every spot: Rect {
    if is_in_grid(curve.grid(), spot) {
      share_cells(result, spot) == not are_apart(spot, rect, gap)
    }
  }

  (left, top) = (min(gap, rect.x), min(gap, rect.y))
  right = min(gap, curve.width - rect.x - rect.width)
  bottom = min(gap, curve.height - rect.y - rect.height)
  Rect {
    x: rect.x - left,
    y: rect.y - top,
    width: left + rect.width + right,
    height: top + rect.height + bottom,
  }
}
