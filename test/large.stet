// Lays out a million ranges, on a screen-sized grid and on the largest one, and checks what can be
// checked without visiting every cell. It prints how long each took.

import random
import regions { Layout, Point, Range, Span }

data Mismatch { range: Int }

// A thousand folders of a thousand files, whose sizes vary about a thousandfold.
fn disk() -> List<Range> {
  var ranges = List<Range>(), rng = random.new(1), used = 0
  for _ in 0..1000 {
    folder = ranges.size
    ranges.push(Range { start: used, end: used })
    for _ in 0..1000 {
      size = rng.below(1 << (32 + rng.below(10)))
      ranges.push(Range { start: used, end: used + size, parent: folder })
      used += size
    }

    ranges[folder].end = used
  }

  ranges
}

// Each range is the only child of the one before.
fn chain(depth: Int) -> List<Range> {
  List.filled_by(depth, i => Range {
    start: i,
    end: 2 * depth - i,
    parent: if i > 0 { i - 1 } else { none },
  })
}

fn enclosed_area(outline: [Point]) -> i128 {
  var area: i128 = 0
  for i, from in outline {
    area += i128(from.x) * (outline[(i + 1) % outline.size].y - from.y)
  }

  area
}

fn run(title: Str, width: Int, height: Int, ranges: [Range]) {
  end = ranges.map(range => range.end).max() else panic("there are ranges")
  started = Clock.monotonic()
  map = Layout.new(width, height, Span { start: 0, end }, ranges)
  took = Clock.monotonic() - started
  Console.print(
    "{title}, {width} by {height}: {map.regions.size} regions and {map.small_ranges.size} small ranges in {took}"
  )

  if map.regions.size + map.small_ranges.size != ranges.size { panic("a range was lost") }
  for region in map.regions {
    range = ranges[region.range]
    is_right = enclosed_area(region.outline) == region.steps.size()
      and 0 < region.label.area() <= region.steps.size()
      and [range.start, range.end - 1].all(position => {
        map.cell_of(position) is some(cell)
          and map.curve.step_at(cell) is some(step)
          and region.steps.has(step)
      })

    if not is_right { fail Mismatch { range: region.range } }
  }
}

fn main() {
  files = disk()
  run("a disk", 3841, 2160, files)
  run("a disk", (1 << 31) - 1, (1 << 31) - 2, files[..100_100])
  run("a disk", 2, (1 << 31) - 1, files[..100_100])
  run("a chain", 1920, 1080, chain(100_000))
}
