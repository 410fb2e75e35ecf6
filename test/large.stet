// Lays out a million ranges, on a screen-sized grid and on the largest one, and checks what can be
// checked without visiting every cell. It prints how long each took.

import regions { Layout, Point, Range, Span }
import /bench/disks { flat_disk, folder_chains }
import /bench/timer { timed }

data Mismatch { range: Int }

fn enclosed_area(outline: [Point]) -> i128 {
  var area: i128 = 0
  for i, from in outline {
    area += i128(from.x) * (outline[(i + 1) % outline.size].y - from.y)
  }

  area
}

fn run(title: Str, width: Int, height: Int, ranges: [Range]) {
  end = ranges.map(range => range.end).max() else panic("there are ranges")
  (map, took) = timed(() => Layout.new(width, height, Span { start: 0, end }, ranges))
  Console.print(
    "{title}, {width} by {height}: {map.regions.size} regions and {map.small_ranges.size} small ranges in {took}"
  )

  if map.regions.size + map.small_ranges.size != ranges.size { panic("a range was lost") }
  for region in map.regions {
    range = ranges[region.range]
    is_right = enclosed_area(region.outline) == region.steps.size()
      and 0 < region.label.area() <= region.steps.size()
      and [range.start, range.end - 1].all(position => {
        map.cell_of(position) is some(cell)
          and map.curve.step_at(cell) is some(step)
          and region.steps.has(step)
      })

    if not is_right { fail Mismatch { range: region.range } }
  }
}

fn main() {
  files = flat_disk()
  run("a disk", 3841, 2160, files)
  run("a disk", (1 << 31) - 1, (1 << 31) - 2, files[..100_100])
  run("a disk", 2, (1 << 31) - 1, files[..100_100])
  run("a chain", 1920, 1080, folder_chains(200_000, chains: 1, depth: 100_000, own_files: 1))
}
