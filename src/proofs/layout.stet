// What's proved about a whole layout.

part of layout

spec fn fills_a_cell(range: Range, sequence: Span, cell_count: Int) -> Bool {
  (range.end - range.start) * cell_count >= sequence.end - sequence.start
}

spec fn has_its_share(region: Region, ranges: [Range], scale: Scale) -> Bool {
  0 <= region.range < ranges.size
    and scale.sequence.encloses(ranges[region.range].span())
    and scale.is_aligned_to(ranges[region.range].span())
    and region.steps == scale.share_of(ranges[region.range].span())
}

spec fn keep_their_order(small_ranges: [SmallRange]) -> Bool {
  every j in 0..small_ranges.size {
    every i in 0..j { small_ranges[i].range < small_ranges[j].range }
  }
}

// Parents come first, so of the regions that have a step, the last is the innermost.
spec fn is_innermost(regions: [Region], step: Int, owner: Int?) -> Bool {
  (every region in regions {
    if region.steps.has(step) { owner is some(range) and region.range <= range }
  })
    and if owner is some(range) {
      any region in regions { region.range == range and region.steps.has(step) }
    }
}

// The position whose cell stands for a small range, as README.md words it.
spec fn position_for(sequence: Span, ranges: [Range], index: Int) -> Int {
  require are_nested(sequence, ranges) and 0 <= index < ranges.size
  decreases index
  claim if sequence.start < sequence.end { sequence.start <= result < sequence.end }

  Range { start, end, parent } = ranges[index]
  if start < end { return (start + end).floor_div(2) }
  match parent {
    some(i) if ranges[i].start == ranges[i].end => position_for(sequence, ranges, i)
    some(i) => if start == ranges[i].end { start - 1 } else { start }
    none => if start == sequence.end { start - 1 } else { start }
  }
}

spec fn stands_for_it(small: SmallRange, ranges: [Range], curve: Curve, scale: Scale) -> Bool {
  0 <= small.range < ranges.size
    and are_nested(scale.sequence, ranges)
    and scale.step_count == curve.width * curve.height
    and curve.visits(scale.steps_at(position_for(scale.sequence, ranges, small.range)).start)
      == small.cell
}

// A region is a stretch of the path, so it's connected. It has less than one cell more or fewer
// than its range's exact share.
pub proof fn regions_are_true_to_size(width: Int, height: Int, sequence: Span, ranges: [Range]) {
  claim if Layout.new(width, height, sequence, ranges) returns map {
    every region in map.regions {
      range = ranges[region.range]
      length = sequence.end - sequence.start
      error = (region.steps.end - region.steps.start) * length
        - (range.end - range.start) * (width * height)
      0 <= region.steps.start < region.steps.end <= width * height and -length < error < length
    }
  }
}

// A region has just the steps whose middles fall inside its range.
pub proof fn regions_go_by_the_middles(
  width: Int,
  height: Int,
  sequence: Span,
  ranges: [Range],
  region: Region,
  step: Int,
) {
  require 0 <= step < width * height
  claim if Layout.new(width, height, sequence, ranges) returns map and map.regions.has(region) {
    region.steps.has(step)
      == has_middle_of(ranges[region.range].span(), step, width * height, sequence)
  }

  if Layout.new(width, height, sequence, ranges) returns map and map.regions.has(region) {
    scale.shares_go_by_the_middles(map.scale, ranges[region.range].span(), step)
  }
}

// A cell shows the position at its middle. If it shows several, they stop short of its neighbors'
// middles.
pub proof fn a_cell_shows_its_middle(map: Layout, cell: Cell) {
  spec (step_count, sequence) = (map.curve.width * map.curve.height, map.scale.sequence)
  claim if map.curve.step_at(cell) is some(step) and map.positions_at(cell) is some(shown) {
    has_middle_of(shown, step, step_count, sequence)
      and (shown.end == shown.start + 1
        or not (has_middle_of(shown, step - 1, step_count, sequence)
          or has_middle_of(shown, step + 1, step_count, sequence)))
  }
}

// Clicking in a region never leads wholly outside its range.
pub proof fn a_region_shows_its_range(
  width: Int,
  height: Int,
  sequence: Span,
  ranges: [Range],
  region: Region,
  cell: Cell,
) {
  claim if Layout.new(width, height, sequence, ranges) returns map
      and map.regions.has(region)
      and map.curve.step_at(cell) is some(step)
      and region.steps.has(step) {
    map.positions_at(cell) is some(shown)
      and max(shown.start, ranges[region.range].start) < min(shown.end, ranges[region.range].end)
  }

  if Layout.new(width, height, sequence, ranges) returns map
      and map.regions.has(region)
      and map.curve.step_at(cell) is some(step)
      and region.steps.has(step)
      and map.positions_at(cell) is some(shown) {
    regions_go_by_the_middles(width, height, sequence, ranges, region, step)
    a_cell_shows_its_middle(map, cell)
    scale.spans_with_one_middle_overlap(map.scale, shown, ranges[region.range].span(), step)
  }
}

// A region is inside its parent's, and the regions of ranges that are apart share no step.
pub proof fn regions_nest(
  width: Int,
  height: Int,
  sequence: Span,
  ranges: [Range],
  a: Region,
  b: Region,
) {
  claim if Layout.new(width, height, sequence, ranges) returns map
      and map.regions.has(a)
      and map.regions.has(b) {
    (ranges[b.range].parent != a.range or a.steps.encloses(b.steps))
      and (ranges[a.range].end > ranges[b.range].start or a.steps.end <= b.steps.start)
  }

  if Layout.new(width, height, sequence, ranges) returns map
      and map.regions.has(a)
      and map.regions.has(b) {
    shares_lie_as_their_spans_do(map.scale, ranges[a.range].span(), ranges[b.range].span())
  }
}

// No two siblings' regions share a step, and so they share no cell.
pub proof fn siblings_share_no_step(
  width: Int,
  height: Int,
  sequence: Span,
  ranges: [Range],
  a: Region,
  b: Region,
) {
  claim if Layout.new(width, height, sequence, ranges) returns map
      and map.regions.has(a)
      and map.regions.has(b)
      and a.range != b.range
      and ranges[a.range].parent == ranges[b.range].parent {
    a.steps.end <= b.steps.start or b.steps.end <= a.steps.start
  }

  regions_nest(width, height, sequence, ranges, a, b)
  regions_nest(width, height, sequence, ranges, b, a)
}

// A region's parent is never a small range, so there's always a region for it to be inside.
pub proof fn a_parent_has_a_region(
  width: Int,
  height: Int,
  sequence: Span,
  ranges: [Range],
  child: Region,
) {
  claim if Layout.new(width, height, sequence, ranges) returns map
      and map.regions.has(child)
      and ranges[child.range].parent is some(parent) {
    map.regions.count(region => region.range == parent) == 1
  }
}

// Every cell that shows a position is in each region whose range has that position.
pub proof fn a_position_is_shown_in_its_regions(
  width: Int,
  height: Int,
  sequence: Span,
  ranges: [Range],
  region: Region,
  position: Int,
  cell: Cell,
) {
  claim if Layout.new(width, height, sequence, ranges) returns map
      and map.regions.has(region)
      and ranges[region.range].span().has(position)
      and map.positions_at(cell) is some(shown)
      and shown.has(position) {
    map.curve.step_at(cell) is some(step) and region.steps.has(step)
  }

  if Layout.new(width, height, sequence, ranges) returns map
      and map.regions.has(region)
      and ranges[region.range].span().has(position)
      and map.curve.step_at(cell) is some(step) {
    scale.aligned_spans_keep_their_positions(map.scale, ranges[region.range].span(), position)
    scale.steps_and_positions_keep_one_order(map.scale, step, position)
  }
}

// Of the cells that show a position, `cell_of` gives the first on the path.
pub proof fn a_position_maps_to_its_first_cell(map: Layout, position: Int, cell: Cell) {
  claim if map.positions_at(cell) is some(shown) and shown.has(position) {
    map.cell_of(position) is some(first)
      and map.curve.step_at(first) is some(first_step)
      and map.curve.step_at(cell) is some(step)
      and first_step <= step
  }

  if map.scale.sequence.has(position) and map.curve.step_at(cell) is some(step) {
    scale.steps_and_positions_keep_one_order(map.scale, step, position)
  }
}

// A selection's rectangles cover each cell that shows any of it once, and no other cell.
pub proof fn a_selection_covers_its_cells(map: Layout, selected: Span, cell: Cell) {
  claim times_covered(map.rects_of(selected), cell) == Int(
    map.positions_at(cell) is some(shown)
      and max(shown.start, selected.start) < min(shown.end, selected.end)
  )

  start = max(selected.start, map.scale.sequence.start)
  end = min(selected.end, map.scale.sequence.end)
  if start < end and map.curve.step_at(cell) is some(step) {
    scale.steps_and_positions_keep_one_order(map.scale, step, start)
    scale.steps_and_positions_keep_one_order(map.scale, step, end - 1)
  }
}

proof fn ancestors_have_the_position(sequence: Span, ranges: [Range], outer: Int, inner: Int) {
  require are_nested(sequence, ranges) and is_ancestor(ranges, outer, inner)
  decreases inner
  claim 0 <= outer < inner
  claim ranges[outer].span().encloses(ranges[inner].span())
  claim if ranges[outer].start < ranges[outer].end {
    ranges[outer].start <= position_for(sequence, ranges, inner) < ranges[outer].end
  }

  if ranges[inner].parent is some(parent) and parent != outer {
    ancestors_have_the_position(sequence, ranges, outer, parent)
  }
}

// A small range has the cell of its middle position, and that's in all of its ancestors' regions.
pub proof fn a_small_range_is_shown_in_its_ancestors(
  width: Int,
  height: Int,
  sequence: Span,
  ranges: [Range],
  small: SmallRange,
  region: Region,
) {
  claim if Layout.new(width, height, sequence, ranges) returns map and map.small_ranges.has(small) {
    map.cell_of(position_for(sequence, ranges, small.range)) == small.cell
      and if map.regions.has(region) and is_ancestor(ranges, region.range, small.range) {
        map.curve.step_at(small.cell) is some(step) and region.steps.has(step)
      }
  }

  if Layout.new(width, height, sequence, ranges) returns map
      and map.small_ranges.has(small)
      and map.regions.has(region)
      and is_ancestor(ranges, region.range, small.range) {
    position = position_for(sequence, ranges, small.range)
    ancestors_have_the_position(sequence, ranges, region.range, small.range)
    scale.aligned_spans_keep_their_positions(map.scale, ranges[region.range].span(), position)
    curve.each_step_has_its_own_cell(map.curve, map.scale.steps_at(position).start)
  }
}

// `range_at` gives the innermost region that has a cell, and none only if no region has it.
pub proof fn a_cell_belongs_to_its_innermost_region(
  width: Int,
  height: Int,
  sequence: Span,
  ranges: [Range],
  cell: Cell,
) {
  claim if Layout.new(width, height, sequence, ranges) returns map {
    match map.curve.step_at(cell) {
      some(step) => is_innermost(map.regions, step, map.range_at(cell))
      none => map.range_at(cell) is none
    }
  }
}

proof fn regions_form_a_tree(
  regions: [Region],
  holdings: [Holding],
  ranges: [Range],
  scale: Scale,
) {
  require are_nested(scale.sequence, ranges) and are_siblings_apart(ranges)
  require are_in_order(regions) and every region in regions { has_its_share(region, ranges, scale) }
  require every i, range in ranges {
    if fills_a_cell(range, scale.sequence, scale.step_count) {
      regions.count(region => region.range == i) == 1
    }
  }

  require holdings.size == regions.size and every i, holding in holdings {
    holding.range == regions[i].range
      and holding.steps == regions[i].steps
      and holding.parent == ranges[holding.range].parent
  }

  claim form_a_tree(holdings)
  claim every step: Int {
    every owner: Int? {
      is_owner(holdings, step, owner) == is_innermost(regions, step, owner)
    }
  }

  prove every j in 0..holdings.size {
    every i in 0..j { can_precede(holdings[i], holdings[j]) }
  } by {
    only_ancestors_overlap(scale.sequence, ranges, regions[i].range, regions[j].range)
    shares_lie_as_their_spans_do(
      scale,
      ranges[regions[i].range].span(),
      ranges[regions[j].range].span(),
    )
  }

  prove every j in 0..holdings.size {
    if holdings[j].parent is some(parent) {
      any i in 0..j {
        holdings[i].range == parent and holdings[i].steps.encloses(holdings[j].steps)
      }
    }
  } by {
    if holdings[j].parent is some(parent) {
      shares_lie_as_their_spans_do(scale, ranges[parent].span(), ranges[regions[j].range].span())
      prove fills_a_cell(ranges[parent], scale.sequence, scale.step_count)
    }
  }
}
