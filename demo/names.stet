// Chooses the ways to write each name, and has the layout find room for them.

import regions { Extent, Layout, Rect, Request }
import ./disk { Entry, Kind }

// A name that's been given a place. Its lines share the rectangle's height equally.
pub data Name { lines: List<Text>, rect: Rect, kind: Kind }

// How high a line is, in 120ths of the side of a square that's as large as the grid.
table line_units(kind: Kind) -> Int {
  :folder => 4
  :album  => 2
  :file   => 1
}

// Names the folders, then the albums, and then the files that have room.
pub fn place_names(map: Layout, entries: [Entry]) -> List<Name> {
  side = map.curve.cell_count().isqrt()
  order = List.filled_by(entries.size, i => i).sorted_by(i => Int(entries[i].kind))
  requests = order.map(range => {
    line_height = (line_units(entries[range].kind) * side).ceil_div(120)
    Request { range, sizes: wordings(entries[range]).map(lines => extent_of(lines, line_height)) }
  })

  var names = List<Name>()
  for i, answer in map.place_captions(requests, gap: side / 100) {
    :placed(caption) = answer else continue
    entry = entries[order[i]]
    names.push(Name { lines: wordings(entry)[caption.size], rect: caption.rect, kind: entry.kind })
  }

  names
}

// The ways to write a name, best first. Each is a list of lines.
fn wordings(entry: Entry) -> List<List<Text>> {
  (above, last) = entry.path.cut_last('/')
  name = last else entry.path
  match entry.kind {
    :folder => [[name]]
    :album => [[entry.path], ["{above}/", name], [name]]
    :file => [[name], name.words().map(word => "{word}")]
  }
}

// A letter of a monospaced font is about 0.6 of its height wide.
fn extent_of(lines: [Text], line_height: Int) -> Extent {
  letters = lines.map(line => line.size).max() else panic("a name has a line")
  Extent { width: (6 * letters * line_height).ceil_div(10), height: lines.size * line_height }
}
