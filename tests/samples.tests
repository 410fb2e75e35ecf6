// Layouts that are drawn at random, for the tests in this folder.

import random
import regions { Cell, Curve, Layout, Range, Span }
import /src/generators { any_curve, any_scale }
import /src/plain { cells_of, region_of }

pub type Side = Int where 1 <= it <= 14
pub data Sample { sequence: Span, given: List<Range>, map: Layout }

// The sequence may have fewer positions than the grid has cells, or many more.
pub fn sample(width: Int, height: Int, seed: u64) -> Sample {
  var rng = random.new(seed), given = List<Range>()
  start = rng.below(200) - 100
  sequence = Span { start, end: start + 1 + rng.below((width * height) << rng.below(5)) }
  add_random_ranges(edit given, edit rng, :anywhere, sequence, none, 3)
  Sample { sequence, given, map: Layout.new(width, height, sequence, given) }
}

// A sequence of any size, anywhere among the Ints, in which many ranges are tiny and are at their
// parent's edge.
pub fn large_sample(width: Int, height: Int, edit rng: random.Rng) -> Sample {
  size = any_scale(edit rng, Int.max_value())
  room = Int.max_value() - size
  start = [0, Int.min_value(), room, rng.below(room + 1), -size / 2][rng.below(5)]
  sequence = Span { start, end: start + size }

  var given = List<Range>()
  add_random_ranges(edit given, edit rng, :near_an_end, sequence, none, 3)
  Sample { sequence, given, map: Layout.new(width, height, sequence, given) }
}

// A large sample on a small grid, where ranges compete for cells, or on a grid of any size.
pub fn large_sample_on_any_grid(seed: u64) -> Sample {
  var rng = random.new(seed)
  curve = each(Curve.new(1 + rng.below(14), 1 + rng.below(14)), any_curve(edit rng))
  large_sample(curve.width, curve.height, edit rng)
}

// Where a span is cut into ranges.
type Cuts = anywhere | near_an_end

fn any_cut(edit rng: random.Rng, cuts: Cuts, span: Span) -> Int {
  match cuts {
    :anywhere => span.start + rng.below(span.size() + 1)
    :near_an_end => {
      offset = if span.size() == 0 { 0 } else { any_scale(edit rng, span.size()) }
      if rng.below(2) == 0 { span.start + offset } else { span.end - offset }
    }
  }
}

// Cuts a span at random, and makes ranges of most of the pieces, in any order, and so on down.
fn add_random_ranges(
  edit all: List<Range>,
  edit rng: random.Rng,
  cuts: Cuts,
  span: Span,
  parent: Int?,
  levels: Int,
) {
  if levels == 0 { return }
  inner = List.filled_by(rng.below(5), _ => any_cut(edit rng, cuts, span))
  ends = (inner + [span.start, span.end]).sorted()
  var pieces =
    List.filled_by(ends.size - 1, i => Range { start: ends[i], end: ends[i + 1], parent })
  rng.shuffle(edit pieces)
  for piece in pieces {
    if rng.below(5) == 0 { continue }
    all.push(piece)
    add_random_ranges(edit all, edit rng, cuts, piece.span(), all.size - 1, levels - 1)
  }
}

// A range's cells, which are none if it has no region.
pub fn Sample.cells(self, range: Int) -> List<Cell> {
  region = region_of(@map, range) else return []
  cells_of(@map.curve, region.steps)
}
