// Places captions in their regions, in the order asked for, so that none collide.

import ./candidates { Candidates, is_better_spot }
import ./caption_rules { are_apart, are_right, is_free, is_right }
import ./captions { Answer, Caption, Request, have_cells }
import ./crowd { Crowd }
import ./curve { Curve }
import ./geometry { Extent, Rect }
import ./rects { encloses, is_in_grid, is_in_largest_grid, share_cells }
import ./region { Region, are_in_order, is_inside }
import ./room { Room }
import ./spots { Corners, Obstacle, Spot, has_size }

pub spec fn can_be_searched(curve: Curve, regions: [Region]) -> Bool {
  are_in_order(regions) and every region in regions { is_inside(curve, region.steps, region.label) }
}

internal fn answer_requests(
  curve: Curve,
  regions: [Region],
  requests: [Request],
  gap: Int,
) -> List<Answer> {
  proved require can_be_searched(curve, regions)
  proved require gap >= 0
  proved require every request in requests { request.sizes.size >= 1 and have_cells(request.sizes) }
  claim never panics except ["deep recursion"]
  claim terminates
  claim are_right(result, requests, gap, curve, regions)

  var board = Board.new(curve.grid(), gap)
  for i, request in requests {
    // An answer is judged by those before it alone, so a later one can't make it wrong.
    invariant are_right(board.answers, requests[..i], gap, curve, regions)

    answer = board.answer(request, curve, regions)
    board.record(answer)
  }

  board.answers
}

// The answers so far, and the cells that their captions keep from later ones.
type Board { gap: Int, answers: List<Answer>, crowd: Crowd }
  claim @gap >= 0 and every spot: Spot {
    if is_in_grid(@crowd.grid, spot) { @crowd.blocks(spot) == not is_free(spot, @answers, @gap) }
  }

fn Board.new(grid: Rect, gap: Int) -> Board {
  proved require is_in_largest_grid(grid) and gap >= 0

  Board { gap, answers: [], crowd: Crowd.new(grid) }
}

fn Board.answer(edit self, request: Request, curve: Curve, regions: [Region]) -> Answer {
  proved require @crowd.grid == curve.grid() and can_be_searched(curve, regions)
  proved require request.sizes.size >= 1 and have_cells(request.sizes)
  claim never panics except ["deep recursion"]
  claim terminates
  claim @answers == old @answers and @gap == old @gap and @crowd.grid == old @crowd.grid
  claim is_right(result, request, @answers, @gap, curve, regions)
  claim if result is :placed(caption) { is_in_grid(@crowd.grid, caption.rect) }

  region = find_region(regions, request.range) else return :no_region
  prove every spot: Spot {
    if is_inside(curve, region.steps, spot) { is_in_grid(curve.grid(), spot) }
  }

  if request.old_place is some(place) {
    room = Room.new(curve, region.steps, region.label)
    return keep_old_place(place, request.sizes, room, @crowd)
      else try_each_size(request.sizes, room, edit @crowd)
  }

  center_first_size(request.sizes, region.label, @crowd)
    else try_each_size(request.sizes, Room.new(curve, region.steps, region.label), edit @crowd)
}

fn Board.record(edit self, answer: Answer) {
  proved require if answer is :placed(caption) { is_in_grid(@crowd.grid, caption.rect) }
  claim @answers == old @answers + [answer] and @gap == old @gap and @crowd.grid == old @crowd.grid

  if answer is :placed(caption) { @crowd.add(with_margin(caption.rect, @gap, @crowd.grid)) }
  @answers.push(answer)
}

// Returns none unless the place is a free spot of one of the sizes.
fn keep_old_place(place: Rect, sizes: [Extent], room: Room, crowd: Crowd) -> Answer? {
  proved require have_cells(sizes)
  claim never panics except ["deep recursion"]
  claim terminates

  size = try sizes.find(Extent { width: place.width, height: place.height })
  if room.is_free_spot(place, crowd) { :placed(Caption { rect: place, size }) } else { none }
}

// The best free spot of the first size that has any, or else the reason that none does.
fn try_each_size(sizes: [Extent], room: Room, edit crowd: Crowd) -> Answer {
  proved require have_cells(sizes) and encloses(crowd.grid, room.bounds)
  claim never panics except ["deep recursion"]
  claim terminates

  for i, size in sizes {
    invariant every tried in sizes[..i] {
      every spot: Spot {
        if room.fits(spot, tried) { crowd.blocks(spot) }
      }
    }

    if room.best_spot(size, edit crowd) is some(rect) { return :placed(Caption { rect, size: i }) }
  }

  if sizes.any(size => room.has_spot(size)) { :crowded_out } else { :too_large }
}

// What `try_each_size` would answer, if the first size is free at the label's center and fits
// inside it. That's so for most names, and it saves making a room, which is most of a request's
// time.
fn center_first_size(sizes: [Extent], label: Rect, crowd: Crowd) -> Answer? {
  proved require sizes.size >= 1 and have_cells(sizes) and is_in_grid(crowd.grid, label)
  claim never panics except ["deep recursion"]
  claim terminates
  claim if result is some(answer) {
    answer is :placed(Caption { rect, size: 0 })
      and has_size(rect, sizes[0])
      and encloses(label, rect)
      and not crowd.blocks(rect)
      and every spot: Spot {
        if has_size(spot, sizes[0]) and is_in_grid(crowd.grid, spot) {
          not is_better_spot(spot, rect, label)
        }
      }
  }

  size = sizes[0]
  if size.width > label.width or size.height > label.height { return none }
  rect = Candidates.new(Corners.within(crowd.grid, size), size, label).spot
  if crowd.in_the_way_of(rect) is none { :placed(Caption { rect, size: 0 }) } else { none }
}

fn find_region(regions: [Region], range: Int) -> read Region? {
  proved require are_in_order(regions)
  claim never panics
  claim if result is some(found) { regions.has(found) and found.range == range }
  claim every region in regions {
    if region.range == range { result == region }
  }

  region = try regions.get(regions.partition_point(region => region.range < range))
  if region.range == range { region } else { none }
}

// The cells of the grid that a caption keeps from later ones: its own, and those in the gap.
fn with_margin(rect: Spot, gap: Int, grid: Rect) -> Obstacle {
  proved require gap >= 0 and is_in_largest_grid(grid) and is_in_grid(grid, rect)
  claim never panics
  claim is_in_grid(grid, result)
  claim every spot: Spot {
    if is_in_grid(grid, spot) { share_cells(result, spot) == not are_apart(spot, rect, gap) }
  }

  (left, top) = (min(gap, rect.x - grid.x), min(gap, rect.y - grid.y))
  right = min(gap, grid.x + grid.width - rect.x - rect.width)
  bottom = min(gap, grid.y + grid.height - rect.y - rect.height)
  Rect {
    x: rect.x - left,
    y: rect.y - top,
    width: left + rect.width + right,
    height: top + rect.height + bottom,
  }
}
