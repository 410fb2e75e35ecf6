import ./geometry { Span }
import ./layout { Layout }
import ./ranges { Range }

// README.md's example. Range 0 has the bottom two rows and the top left 2 by 2, which is range 1's.
// Range 2 is small.
fn l_shaped_folder() -> Layout {
  Layout.new(4, 4, Span { start: 0, end: 1600 }, [
    Range { start: 0, end: 1200 },
    Range { start: 0, end: 400, parent: 0 },
    Range { start: 1195, end: 1200, parent: 0 },
  ])
}

// Ranges 0 and 1 have the left and right halves, and range 2 has the top left 4 by 4.
fn two_halves() -> Layout {
  Layout.new(8, 8, Span { start: 0, end: 64 }, [
    Range { start: 0, end: 32 },
    Range { start: 32, end: 64 },
    Range { start: 0, end: 16, parent: 0 },
  ])
}

fn ask(range: Int, sizes: [(Int, Int)]) -> Request {
  Request { range, sizes: sizes.map(((width, height)) => Extent { width, height }) }
}

fn Request.was_at(self, x: Int, y: Int, width: Int, height: Int) -> Request {
  Request { ..self, old_place: Rect { x, y, width, height } }
}

fn at(x: Int, y: Int, width: Int, height: Int, size: Int = 0) -> Answer {
  :placed(Caption { rect: Rect { x, y, width, height }, size })
}

test "captions are centered on their labels, and a small range gets none" {
  expect l_shaped_folder().place_captions([ask(0, [(2, 1)]), ask(1, [(2, 1)]), ask(2, [(1, 1)])])
    == [at(1, 2, 2, 1), at(0, 0, 2, 1), :no_region]
}

test "the first size that fits is used, even if it reaches outside the label" {
  expect l_shaped_folder().place_captions([ask(0, [(5, 1), (1, 3), (1, 1)])])
    == [at(1, 1, 1, 3, size: 1)]
}

test "a request that's crowded out or too large takes no room" {
  expect l_shaped_folder().place_captions([
    ask(0, [(2, 3)]),
    ask(1, [(3, 1), (2, 2)]),
    ask(0, [(3, 3)]),
    ask(1, [(2, 2), (2, 1)]),
  ]) == [at(0, 1, 2, 3), :crowded_out, :too_large, at(0, 0, 2, 1, size: 1)]
}

test "a child that comes first makes its parent give way" {
  expect l_shaped_folder().place_captions([ask(1, [(2, 2)]), ask(0, [(2, 3), (4, 1)])])
    == [at(0, 0, 2, 2), at(0, 2, 4, 1, size: 1)]
}

test "the gap is kept from other ranges' captions, but not from an edge" {
  requests = [ask(0, [(4, 2)]), ask(1, [(4, 2)]), ask(2, [(3, 2)])]
  expect two_halves().place_captions(requests) == [at(0, 3, 4, 2), at(4, 3, 4, 2), at(0, 1, 3, 2)]
  expect two_halves().place_captions(requests, gap: 1)
    == [at(0, 3, 4, 2), at(4, 0, 4, 2), at(0, 0, 3, 2)]
}

test "a parent and its child fill up with captions, and a second call starts afresh" {
  map = Layout.new(60, 20, Span { start: 0, end: 100 }, [
    Range { start: 0, end: 100 },
    Range { start: 10, end: 70, parent: 0 },
  ])

  requests = List.filled_by(400, k => ask(k % 2, [(3, 1), (1, 1)]))
  answers = map.place_captions(requests, gap: 1)
  expect answers[..4] == [at(28, 9, 3, 1), at(24, 9, 3, 1), at(28, 11, 3, 1), at(24, 11, 3, 1)]

  sizes = answers.map(answer => if answer is :placed(caption) { some(caption.size) } else { none })
  expect sizes.count(size => size == 0) == 146 and sizes.count(size => size == 1) == 3
  expect answers.count(answer => answer is :crowded_out) == 251
  expect sizes.find_where(size => size == 1) == 105 and answers[105] == at(1, 8, 1, 1, size: 1)
  expect sizes.find_last_where(size => size is not none) == 188
  expect answers[188] == at(7, 6, 1, 1, size: 1)

  expect map.place_captions(requests, gap: 1) == answers
}

test "the largest grid takes any gap" {
  map = Layout.new(2_147_483_647, 2_147_483_647, Span { start: 0, end: 1 }, [
    Range { start: 0, end: 1 },
  ])

  requests = List.filled(3, ask(0, [(1, 1)]))
  middle = at(1073741823, 1073741823, 1, 1)
  expect map.place_captions(requests, gap: 1_000_000_000)
    == [middle, at(1073741823, 73741822, 1, 1), at(73741822, 1073741823, 1, 1)]
  expect map.place_captions(requests, gap: Int.max_value()) == [middle, :crowded_out, :crowded_out]
}

test "the first request at fault fails the call" {
  (good, flat, unknown) = (ask(0, [(1, 1)]), ask(2, [(1, 1), (0, 1)]), ask(3, [(1, 1)]))
  expect l_shaped_folder().place_captions([good, flat, unknown]) fails BadRequest.side_below_one(
    1,
    1,
  )
  expect l_shaped_folder().place_captions([good, unknown]) fails BadRequest.unknown_range(1)
  expect l_shaped_folder().place_captions([ask(-1, [])]) fails BadRequest.unknown_range(0)
  expect l_shaped_folder().place_captions([good, ask(2, []), unknown]) fails BadRequest.no_sizes(1)
  expect l_shaped_folder()
    .place_captions([ask(0, [(1, Int.min_value()), (0, 0)])]) fails BadRequest.side_below_one(0, 0)
}

test "a negative gap fails the call, whatever is asked for" {
  expect l_shaped_folder().place_captions([], gap: -1) fails BadGap { gap: -1 }
  expect l_shaped_folder().place_captions([ask(3, [])], gap: -1) fails BadGap { gap: -1 }
}

test "an empty list and a huge size aren't failures" {
  expect l_shaped_folder().place_captions([]).is_empty()
  expect l_shaped_folder().place_captions([ask(0, [(Int.max_value(), Int.max_value())])])
    == [:too_large]
}

test "a bad gap or request is put in words" {
  expect "{BadGap { gap: -2 }}" == "the gap between captions can't be -2, since that's negative"
  expect "{BadRequest.unknown_range(4)}" == "request 4 has an index that isn't a range's"
  expect "{BadRequest.no_sizes(4)}" == "request 4 has no sizes"
  expect "{BadRequest.side_below_one(4, 1)}" == "size 1 of request 4 has a side below 1"
}

test "a caption keeps its old place, though it could be nearer to the center" {
  expect two_halves().place_captions([ask(0, [(4, 2)]).was_at(0, 6, 4, 2), ask(1, [(4, 2)])])
    == [at(0, 6, 4, 2), at(4, 3, 4, 2)]
}

test "an old place has the first size that matches, though an earlier one would fit" {
  expect two_halves().place_captions([ask(1, [(4, 2), (2, 1), (2, 1)]).was_at(5, 0, 2, 1)])
    == [at(5, 0, 2, 1, size: 1)]
}

test "an old place that has none of the sizes isn't kept" {
  expect two_halves().place_captions([ask(1, [(4, 2), (2, 3)]).was_at(4, 0, 3, 2)])
    == [at(4, 3, 4, 2)]
}

test "an old place has to keep the gap from earlier captions" {
  requests = [ask(0, [(4, 2)]), ask(2, [(3, 2)]).was_at(1, 1, 3, 2)]
  expect two_halves().place_captions(requests) == [at(0, 3, 4, 2), at(1, 1, 3, 2)]
  expect two_halves().place_captions(requests, gap: 1) == [at(0, 3, 4, 2), at(0, 0, 3, 2)]
}

test "an old place holds no room before its turn" {
  expect two_halves().place_captions([ask(0, [(4, 2)]), ask(2, [(4, 1)]).was_at(0, 3, 4, 1)])
    == [at(0, 3, 4, 2), at(0, 1, 4, 1)]
}

test "later requests give way to a caption that kept its old place" {
  expect two_halves().place_captions([
    ask(0, [(4, 4)]).was_at(0, 0, 4, 4),
    ask(2, [(1, 1)]).was_at(2, 2, 1, 1),
    ask(0, [(4, 2)]),
  ]) == [at(0, 0, 4, 4), :crowded_out, at(0, 4, 4, 2)]
}

// The two halves after a new scan. Range 0 has gained the bottom right 4 by 4 from range 1.
fn rescanned_halves() -> Layout {
  Layout.new(8, 8, Span { start: 0, end: 64 }, [
    Range { start: 0, end: 48 },
    Range { start: 48, end: 64 },
    Range { start: 0, end: 16, parent: 0 },
  ])
}

test "a caption stays still when its region grows" {
  request = ask(0, [(4, 2)])
  expect two_halves().place_captions([request]) == [at(0, 3, 4, 2)]
  expect rescanned_halves().place_captions([request]) == [at(2, 5, 4, 2)]
  expect rescanned_halves().place_captions([request.was_at(0, 3, 4, 2)]) == [at(0, 3, 4, 2)]
}

test "a caption moves when its old place is no longer wholly in its region" {
  expect rescanned_halves().place_captions([ask(1, [(4, 2)]).was_at(4, 3, 4, 2)])
    == [at(4, 1, 4, 2)]

  // This one is inside the box around its region.
  expect rescanned_halves().place_captions([ask(0, [(4, 2)]).was_at(1, 3, 4, 2)])
    == [at(2, 5, 4, 2)]
}

test "when a window is widened, only a caption whose region has left it moves" {
  sequence = Span { start: 0, end: 64 }
  halves = [Range { start: 0, end: 32 }, Range { start: 32, end: 64 }]
  (narrow, wide) = (Layout.new(8, 8, sequence, halves), Layout.new(12, 8, sequence, halves))
  (left, right) = (ask(0, [(3, 2)]), ask(1, [(3, 2)]))
  expect narrow.place_captions([left, right]) == [at(0, 3, 3, 2), at(4, 3, 3, 2)]
  expect wide.place_captions([left, right]) == [at(1, 3, 3, 2), at(7, 3, 3, 2)]
  expect wide.place_captions([left.was_at(0, 3, 3, 2), right.was_at(4, 3, 3, 2)])
    == [at(0, 3, 3, 2), at(7, 3, 3, 2)]
}

test "an old place doesn't help a small range, or a size that's too large" {
  expect l_shaped_folder()
      .place_captions([ask(2, [(1, 1)]).was_at(3, 2, 1, 1), ask(1, [(3, 1)]).was_at(0, 0, 3, 1)])
    == [:no_region, :too_large]
}

test "an old place is never bad input, whatever its numbers" {
  (least, most) = (Int.min_value(), Int.max_value())
  (x, y) = (each(least, -1, 0, 8, most), each(least, -1, 8, most))
  (width, height) = each((4, 2), (0, 0), (-4, -2), (least, least), (most, most))
  request = ask(0, [(most, most), (4, 2)])
  expect two_halves().place_captions([request.was_at(x, y, width, height)])
    == [at(0, 3, 4, 2, size: 1)]
  expect two_halves().place_captions([request.was_at(y, x, width, height)])
    == [at(0, 3, 4, 2, size: 1)]
}

test "a bad size is refused, even if the old place could be kept" {
  request = ask(0, [(4, 2), (0, 1)]).was_at(0, 6, 4, 2)
  expect two_halves().place_captions([request]) fails BadRequest.side_below_one(0, 1)
}
