// Prints a map of a disk as an SVG picture. It takes the grid's width and height, or uses 151
// by 90.

import markup
import regions { Layout, Region, SmallRange, Span }
import ./disk { Entry, disk_size, sample_disk }
import ./names { Name, place_names }

fn points_of(region: Region) -> Text {
  region.outline.map(point => "{point.x},{point.y}").join(" ")
}

fn file_shape(region: Region, entry: Entry) -> Html {
  lightness = 66 + region.range * 7 % 17
  """
    <polygon points="{points_of(region)}" fill="hsl({entry.hue} 70% {lightness}%)" stroke="white" stroke-width="0.08"><title>{entry.path}</title></polygon>
    """
}

fn border(region: Region, fill: Str, thickness: F64) -> Html {
  """
    <polygon points="{points_of(region)}" fill="{fill}" stroke="#223" stroke-width="{thickness}"/>
    """
}

fn dot(small: SmallRange, entry: Entry) -> Html {
  """
    <circle cx="{small.cell.x}.5" cy="{small.cell.y}.5" r="0.14" fill="hsl({entry.hue} 60% 35%)"><title>{entry.path}</title></circle>
    """
}

// Centers each line in its share of the rectangle.
fn caption(name: Name) -> Html {
  line_height = name.rect.height / name.lines.size
  x = F64(name.rect.x) + F64(name.rect.width) / 2.0
  var lines = List<Html>()
  for i, line in name.lines {
    y = F64(name.rect.y) + (F64(i) + 0.5) * F64(line_height)
    lines.push("""
      <text x="{x}" y="{y}">{line}</text>
      """)
  }

  """
    <g class="{name.kind}" font-size="{line_height}">{lines}</g>
    """
}

fn draw(map: Layout, entries: [Entry]) -> Html {
  var fills = List<Html>(), borders = List<Html>()
  for region in map.regions {
    entry = entries[region.range]
    match entry.kind {
      :folder => {
        fills.push(border(region, "hsl({entry.hue} 70% 86%)", 0.0))
        borders.push(border(region, "none", 0.5))
      }
      :album => borders.push(border(region, "none", 0.2))
      :file => fills.push(file_shape(region, entry))
    }
  }

  dots = map.small_ranges.map(small => dot(small, entries[small.range]))
  captions = place_names(map, entries).map(caption)
  (width, height) = (map.curve.width, map.curve.height)
  """
    <svg xmlns="http://www.w3.org/2000/svg" viewBox="-1 -1 {width + 2} {height + 2}">
    <rect width="{width}" height="{height}" fill="#eef0f2"/>
    {fills}{dots}
    <g pointer-events="none">{borders}
    <g font-family="monospace" text-anchor="middle" dominant-baseline="central" fill="#112">{captions}</g></g>
    </svg>
    """
}

fn grid_size() -> (Int, Int)? {
  match Env.args() {
    [] => (151, 90)
    [width, height] => (try width.to_int(), try height.to_int())
    else => none
  }
}

fn main() -> u8 {
  (width, height) = grid_size() else {
    Log.line("usage: main [WIDTH HEIGHT]")
    return 2
  }

  entries = sample_disk()
  map = Layout.new(
    width,
    height,
    Span { start: 0, end: disk_size },
    entries.map(entry => entry.range),
  )
  Console.print(draw(map, entries).text())
  0
}
