// Places captions for 100,000 ranges, on a screen-sized grid and on the largest one, and then
// redraws some from their old places, before and after a new scan. It checks that the screen's stay
// in their regions and apart, and prints how long each took.

import regions { Answer, Extent, Layout, Range, Rect, Request }
import /bench/disks { tree_disk }
import /bench/timer { timed }

const range_count = 100_000
const screen_width = 3840

// The same disk, after a file near its middle has grown by a ten-thousandth of the whole.
fn rescanned(map: Layout, ranges: [Range]) -> Layout {
  (middle, growth) = (ranges[0].end / 2, ranges[0].end / 10_000)
  grown = ranges.map(range => Range {
    ..range,
    start: if range.start > middle { range.start + growth } else { range.start },
    end: if range.end > middle { range.end + growth } else { range.end },
  })

  Layout.new(map.curve.width, map.curve.height, grown[0].span(), grown)
}

// A name on one line, on two, and shortened. A folder's letters are large, so if its files come
// first, it has to search all of its region.
fn request_for(ranges: [Range], range: Int, zoom: Int) -> Request {
  is_folder = ranges.get(range + 1)?.parent == range
  letter = if is_folder { 12 * zoom } else { zoom }
  letters = 4 + range * 7 % 9
  Request {
    range,
    sizes: [
      Extent { width: letters * letter, height: 2 * letter },
      Extent { width: letters / 2 * letter, height: 4 * letter },
      Extent { width: 2 * letter, height: 2 * letter },
    ],
  }
}

fn shared_area(a: Rect, b: Rect) -> Int {
  max(0, min(a.x + a.width, b.x + b.width) - max(a.x, b.x))
    * max(0, min(a.y + a.height, b.y + b.height) - max(a.y, b.y))
}

// Each caption is painted along with the gap on its right and below it, so no cell may be painted
// twice.
fn check_captions(map: Layout, requests: [Request], answers: [Answer], gap: Int) {
  steps = Map.of(map.regions, region => (region.range, region.steps))
  stride = map.curve.width + gap
  var is_painted = List.filled(stride * (map.curve.height + gap), false)
  for i, answer in answers {
    :placed(caption) = answer else continue
    rect = caption.rect
    inside = map.curve.rects_of(steps[requests[i].range]).sum(part => shared_area(part, rect))
    if inside != rect.area() { panic("a caption leaves its region") }

    for y in rect.y..rect.y + rect.height + gap {
      for x in rect.x..rect.x + rect.width + gap {
        if is_painted[y * stride + x] { panic("two captions are too close") }
        is_painted[y * stride + x] = true
      }
    }
  }
}

// Places the captions, and says how long placing them took.
fn draw(title: Str, map: Layout, requests: [Request], gap: Int) -> List<Answer> {
  (answers, took) = timed(() => map.place_captions(requests, gap))
  Console.print("{title}: {answers.count(answer => answer is :placed(_))} placed in {took}")

  if answers.size != requests.size { panic("a request wasn't answered") }
  answers
}

fn draw_and_check(title: Str, map: Layout, requests: [Request], gap: Int) -> List<Answer> {
  answers = draw(title, map, requests, gap)
  check_captions(map, requests, answers, gap)
  answers
}

fn with_old_places(requests: [Request], answers: [Answer]) -> List<Request> {
  List.filled_by(requests.size, i => Request {
    ..requests[i],
    old_place: if answers[i] is :placed(caption) { caption.rect } else { none },
  })
}

// A request for each range, with parents first and then with children first.
fn in_both_orders(ranges: [Range], zoom: Int) -> List<(Text, List<Request>)> {
  requests = List.filled_by(ranges.size, range => request_for(ranges, range, zoom))
  [("parents first", requests), ("children first", requests.reversed())]
}

fn run_on_a_screen(fan_out: Int, gap: Int, redraws: Bool = false) {
  ranges = tree_disk(range_count, fan_out)
  map = Layout.new(screen_width, 2160, ranges[0].span(), ranges)
  for (order, requests) in in_both_orders(ranges, zoom: 1) {
    title = "a screen, {fan_out} to a folder, gap {gap}, {order}"
    answers = draw_and_check(title, map, requests, gap)
    if not redraws { continue }

    again = with_old_places(requests, answers)
    redrawn = draw_and_check("  again", map, again, gap)
    if redrawn != answers { panic("asking again changed an answer") }
    _ = draw_and_check("  after a scan", rescanned(map, ranges), again, gap)
  }
}

// This grid has too many cells to paint, so its captions are only counted and timed.
fn run_on_the_largest_grid(fan_out: Int, gap: Int) {
  side = (1 << 31) - 1
  ranges = tree_disk(range_count, fan_out)
  map = Layout.new(side, side - 1, ranges[0].span(), ranges)
  for (order, requests) in in_both_orders(ranges, zoom: side / screen_width) {
    _ = draw("the largest grid, {fan_out} to a folder, gap {gap}, {order}", map, requests, gap)
  }
}

fn main() {
  run_on_a_screen(fan_out: 2, gap: 0)
  run_on_a_screen(fan_out: 10, gap: 1, redraws: true)
  run_on_a_screen(fan_out: 300, gap: 100)
  run_on_a_screen(fan_out: range_count, gap: 0, redraws: true)
  run_on_the_largest_grid(fan_out: 10, gap: 1000)
}
