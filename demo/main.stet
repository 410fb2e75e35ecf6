// Prints a map of a disk as an SVG picture. It takes the grid's width and height, or uses 151
// by 90.

import markup
import regions { Layout, Region, SmallRange, Span }
import ./disk { Entry, disk_size, sample_disk }

fn points_of(region: Region) -> Text {
  region.outline.map(point => "{point.x},{point.y}").join(" ")
}

fn file_shape(region: Region, entry: Entry) -> Html {
  lightness = 66 + region.range * 7 % 17
  """
    <polygon points="{points_of(region)}" fill="hsl({entry.hue} 70% {lightness}%)" stroke="white" stroke-width="0.08"><title>{entry.path}</title></polygon>
    """
}

fn border(region: Region, fill: Str, thickness: F64) -> Html {
  """
    <polygon points="{points_of(region)}" fill="{fill}" stroke="#223" stroke-width="{thickness}"/>
    """
}

fn dot(small: SmallRange, entry: Entry) -> Html {
  """
    <circle cx="{small.cell.x}.5" cy="{small.cell.y}.5" r="0.14" fill="hsl({entry.hue} 60% 35%)"><title>{entry.path}</title></circle>
    """
}

// Centers the name in the label rectangle, as large as fits. A letter is about 0.6 of its height
// wide.
fn caption(region: Region, entry: Entry) -> Html {
  (width, height) = (F64(region.label.width), F64(region.label.height))
  (x, y) = (F64(region.label.x) + width / 2.0, F64(region.label.y) + height / 2.0)
  size = min(0.9 * width / (0.6 * F64(entry.path.size)), 0.6 * height)
  """
    <text x="{x}" y="{y}" font-size="{size.to_fixed(2)}">{entry.path}</text>
    """
}

fn draw(map: Layout, entries: [Entry]) -> Html {
  var fills = List<Html>(), borders = List<Html>(), captions = List<Html>()
  for region in map.regions {
    entry = entries[region.range]
    match entry.kind {
      :folder => {
        fills.push(border(region, "hsl({entry.hue} 70% 86%)", 0.0))
        borders.push(border(region, "none", 0.5))
      }
      :album => {
        borders.push(border(region, "none", 0.2))
        captions.push(caption(region, entry))
      }
      :file => fills.push(file_shape(region, entry))
    }
  }

  dots = map.small_ranges.map(small => dot(small, entries[small.range]))
  (width, height) = (map.curve.width, map.curve.height)
  """
    <svg xmlns="http://www.w3.org/2000/svg" viewBox="-1 -1 {width + 2} {height + 2}">
    <rect width="{width}" height="{height}" fill="#eef0f2"/>
    {fills}{dots}
    <g pointer-events="none">{borders}
    <g font-family="sans-serif" text-anchor="middle" dominant-baseline="central" fill="#112">{captions}</g></g>
    </svg>
    """
}

fn grid_size() -> (Int, Int)? {
  match Env.args() {
    [] => (151, 90)
    [width, height] => (try width.to_int(), try height.to_int())
    else => none
  }
}

fn main() -> u8 {
  (width, height) = grid_size() else {
    Log.line("usage: main [WIDTH HEIGHT]")
    return 2
  }

  entries = sample_disk()
  map = Layout.new(
    width,
    height,
    Span { start: 0, end: disk_size },
    entries.map(entry => entry.range),
  )
  Console.print(draw(map, entries).text())
  0
}
