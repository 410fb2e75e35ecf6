// Draws crowded maps at random, so that the times don't depend on the shape of a few examples.

import random
import regions { Extent, Layout, Rect, Request, Span }
import ./disks { chained_disk }

pub data Crowded { title: Text, map: Layout, requests: List<Request>, gap: Int }

const file_count = 1 << 15
const request_count = 30_000

// A disk of any depth, whose folders each ask any number of times, for a few of twenty sizes. The
// rest of the requests are for files, and they come in any order.
pub fn crowded_map(edit rng: random.Rng) -> Crowded {
  (chains, depth) = (1 << rng.below(5), 1 << rng.below(11))
  ranges = chained_disk(file_count, chains, depth, own_files: rng.below(2))

  scale = 1 << rng.below(4)
  sizes = List.filled_by(20, _ => Extent {
    width: 4 * scale + rng.below(16 * scale),
    height: scale + rng.below(3 * scale),
  })

  for_folders = request_count >> (2 * rng.below(3))
  var requests = List.filled_by(for_folders, _ => Request {
    range: rng.below(chains * depth),
    sizes: List.filled_by(1 + rng.below(3), _ => sizes[rng.below(sizes.size)]),
  })
    + List.filled_by(request_count - for_folders, _ => Request {
      range: chains * depth + rng.below(file_count),
      sizes: [Extent { width: 4, height: 2 }],
    })

  order = ["parents first", "children first", "shuffled"][rng.below(3)]
  match order {
    "parents first" => requests.sort_by_int(request => request.range)
    "children first" => requests.sort_by_int(request => -request.range)
    else => rng.shuffle(edit requests)
  }

  Crowded {
    title: "{for_folders} requests for {chains} by {depth} folders, {order}",
    map: Layout.new(3840, 2160, Span { start: 0, end: file_count }, ranges),
    requests,
    gap: rng.below(3),
  }
}

// 100,000 places on the largest grid that don't overlap, in mixed order. They're rows, columns or
// some of each, of any length and thickness, though none is twice as long as another.
pub fn stacked_places(edit rng: random.Rng) -> (Text, List<Rect>) {
  (length, thickness) = (1 << (29 - 2 * rng.below(6)), 1 << rng.below(4))
  (kind, rows) = [("rows", 100_000), ("columns", 0), ("rows and columns", 50_000)][rng.below(3)]
  stack = 100_000 * thickness
  var places = List.filled_by(100_000, i => {
    (along, across) = (stack + rng.below(1 << 29), i * thickness)
    long = length + rng.below(length)
    if i < rows {
      Rect { x: along, y: across, width: long, height: thickness }
    } else {
      Rect { x: across, y: along, width: thickness, height: long }
    }
  })

  rng.shuffle(edit places)
  ("{kind} of at least {length} by {thickness}", places)
}
