// Puts the path, the scale and the ranges together.

part proofs/layout, proofs/caption_harms

import ./board { answer_requests, can_be_searched }
import ./caption_rules { are_right }
import ./captions { Answer, BadGap, BadRequest, Request, check_requests, is_first_fault, is_valid }
import ./curve { BadGrid, Curve }
import ./geometry { Cell, Extent, Rect, Span }
import ./owners { Holding, Owners, can_precede, form_a_tree, is_owner }
import ./ranges {
  BadRange, Range, are_nested, are_siblings_apart, check_nesting, check_siblings, is_ancestor,
  is_true_of, only_ancestors_overlap, overlap,
}
import ./rects { times_covered }
import ./region { Region, are_in_order, is_drawn_right, is_inside, trace_region }
import ./scale { Count, Scale, has_middle_of, is_measurable, shares_lie_as_their_spans_do }

// A range that's shorter than one cell's share of the sequence, and the cell that stands for it.
pub data SmallRange { range: Int, cell: Cell }

// Each range is in just one of the two lists, and both keep the caller's order. So drawing the
// regions in turn puts children on top of their parents.
pub type Layout {
  pub readonly curve: Curve,
  pub readonly regions: List<Region>,
  pub readonly small_ranges: List<SmallRange>,
  scale: Scale,
  owners: Owners,
}
  claim @scale.step_count == @curve.width * @curve.height
  claim can_be_searched(@curve, @regions)

pub data BadSequence { sequence: Span }

BadSequence is Shown {
  fn text(self) -> Text {
    "a sequence can't run from {@sequence.start} to {@sequence.end}, since its size has to be from 1 to {Int.max_value()}"
  }
}

spec fn can_lay_out(width: Int, height: Int, sequence: Span, ranges: [Range]) -> Bool {
  1 <= width < 1 << 31
    and 1 <= height < 1 << 31
    and 1 <= sequence.end - sequence.start < 1 << 63
    and are_nested(sequence, ranges)
    and are_siblings_apart(ranges)
}

// Folds a sequence into a grid, and gives each range its place. The ranges needn't cover the
// sequence, or their parents. The time taken depends on the number of ranges, and hardly on the
// size of the grid or the sequence.
pub fn Layout.new(width: Int, height: Int, sequence: Span, ranges: [Range]) -> Layout
    fails BadGrid | BadSequence | BadRange {
  claim never panics except ["deep recursion"]
  claim terminates
  claim succeeds == can_lay_out(width, height, sequence, ranges)
  claim if succeeds { result.scale.sequence == sequence }

  // A failure only blames input that's at fault.
  claim if fails BadGrid(bad) {
    bad == BadGrid { width, height } and not (1 <= width < 1 << 31 and 1 <= height < 1 << 31)
  }

  claim if fails BadSequence(bad) {
    bad.sequence == sequence and not (1 <= sequence.end - sequence.start < 1 << 63)
  }

  claim if fails BadRange(fault) { is_true_of(fault, sequence, ranges) }

  claim if succeeds {
    result.curve.width == width and result.curve.height == height
  }

  // Each range is listed once, with a region if it's long enough to fill a cell.
  claim if succeeds {
    every i, range in ranges {
      result.regions.count(region => region.range == i)
          == Int(fills_a_cell(range, sequence, width * height))
        and result.small_ranges.count(small => small.range == i)
          == Int(not fills_a_cell(range, sequence, width * height))
    }
  }

  claim if succeeds {
    result.regions.size + result.small_ranges.size == ranges.size
  }

  claim if succeeds {
    every region in result.regions { has_its_share(region, ranges, result.scale) }
  }

  claim if succeeds {
    every small in result.small_ranges { stands_for_it(small, ranges, result.curve, result.scale) }
  }

  claim if succeeds { keep_their_order(result.small_ranges) }

  claim if succeeds {
    are_in_order(result.regions)
      and every step: Int { is_innermost(result.regions, step, result.owners.at(step)) }
  }

  claim if succeeds {
    every region in result.regions { is_drawn_right(result.curve, region) }
  }

  curve = Curve.new(width, height)
  if not is_measurable(sequence) { fail BadSequence { sequence } }
  check_nesting(sequence, ranges)
  check_siblings(ranges)

  scale = aligned_scale(sequence, curve.cell_count(), ranges)
  var regions = List<Region>(), small_ranges = List<SmallRange>()
  anchors = anchor_positions(sequence, ranges)
  for i, range in ranges {
    invariant every region in regions { region.range < i and has_its_share(region, ranges, scale) }

    // Both lists only grow at the end, and a region is drawn as it's added.
    invariant are_in_order(regions) and every region in regions { is_drawn_right(curve, region) }
    invariant keep_their_order(small_ranges)
    invariant every small in small_ranges {
      small.range < i and stands_for_it(small, ranges, curve, scale)
    }

    invariant every done in 0..i {
      regions.count(region => region.range == done)
          == Int(fills_a_cell(ranges[done], sequence, width * height))
        and small_ranges.count(small => small.range == done)
          == Int(not fills_a_cell(ranges[done], sequence, width * height))
    }

    if scale.is_too_small(range.span()) {
      small_ranges.push(SmallRange { range: i, cell: first_cell_of(curve, scale, anchors[i]) })
    } else {
      regions.push(trace_region(curve, i, scale.share_of(range.span())))
    }
  }

  holdings = regions.map(region => Holding {
    range: region.range,
    parent: ranges[region.range].parent,
    steps: region.steps,
  })

  proof regions_form_a_tree(regions, holdings, ranges, scale)
  Layout { curve, regions, small_ranges, scale, owners: Owners.new(holdings) }
}

// Returns the cell that shows a position, or none if it's outside the sequence. If the grid has
// more cells than the sequence has positions, this is the first of the position's cells.
pub fn Layout.cell_of(self, position: Int) -> Cell? {
  claim never panics
  claim terminates
  claim (result is not none) == @scale.sequence.has(position)

  // This is claimed here, and not in a lemma, so that an importer's proofs can use it.
  claim if result is some(cell) { @positions_at(cell) is some(shown) and shown.has(position) } by {
    scale.steps_and_positions_keep_one_order(@scale, @scale.steps_at(position).start, position)
  }

  if @scale.sequence.has(position) { first_cell_of(@curve, @scale, position) } else { none }
}

// Returns the positions that a cell shows, which are at least one, or none if it's outside the
// grid.
pub fn Layout.positions_at(self, cell: Cell) -> Span? {
  claim never panics
  claim terminates
  claim (result is not none) == (0 <= cell.x < @curve.width and 0 <= cell.y < @curve.height)
  claim if result is some(shown) { shown.start < shown.end and @scale.sequence.encloses(shown) }

  @scale.positions_at(try @curve.step_at(cell))
}

// Returns a few rectangles that hold exactly the cells that show any of some positions, as for
// highlighting a selection. Positions outside the sequence have no cells.
pub fn Layout.rects_of(self, positions: Span) -> List<Rect> {
  claim never panics except ["deep recursion"]
  claim terminates
  claim every rect in result { rect.width >= 1 and rect.height >= 1 }

  start = max(positions.start, @scale.sequence.start)
  end = min(positions.end, @scale.sequence.end)
  if start >= end { return [] }
  @curve.rects_of(Span { start: @scale.steps_at(start).start, end: @scale.steps_at(end - 1).end })
}

// Returns the index of the innermost range whose region has a cell, or none if no region has it.
pub fn Layout.range_at(self, cell: Cell) -> Int? {
  claim never panics
  claim terminates

  @owners.at(try @curve.step_at(cell))
}

// Answers each request in turn, so the most important should come first. A caption keeps its old
// place if that's a free spot in its region, and has one of its sizes. Otherwise it gets the first
// of its sizes that has a free spot, as near to the center of the label as it can be. At least
// `gap` columns or rows are left between any two captions.
pub fn Layout.place_captions(self, requests: [Request], gap: Int = 0) -> List<Answer>
    fails BadGap | BadRequest {
  spec range_count = @regions.size + @small_ranges.size

  claim never panics except ["deep recursion"]
  claim terminates
  claim succeeds == (gap >= 0 and every request in requests { is_valid(request, range_count) })
  claim if fails BadGap(bad) { bad.gap == gap and gap < 0 }
  claim if fails BadRequest(fault) { gap >= 0 and is_first_fault(fault, requests, range_count) }
  claim if succeeds { are_right(result, requests, gap, @curve, @regions) }

  if gap < 0 { fail BadGap { gap } }
  check_requests(requests, @regions.size + @small_ranges.size)
  answer_requests(@curve, @regions, requests, gap)
}

// A scale that shows each range's positions in its own steps, if it's long enough to have any.
fn aligned_scale(sequence: Span, step_count: Count, ranges: [Range]) -> Scale {
  require is_measurable(sequence)
  proved require are_nested(sequence, ranges) and are_siblings_apart(ranges)
  claim never panics
  claim result.sequence == sequence and result.step_count == step_count
  claim every range in ranges {
    if fills_a_cell(range, sequence, step_count) { result.is_aligned_to(range.span()) }
  }

  var scale = Scale.new(sequence, step_count)
  for i, range in ranges {
    prove every done in 0..i {
      if overlap(ranges[done], range) { ranges[done].span().encloses(range.span()) }
    } by {
      only_ancestors_overlap(sequence, ranges, done, i)
    }

    if not scale.is_too_small(range.span()) { scale.align_to(range.span()) }
  }

  scale
}

// For each range, the position whose cell would stand for it, which is its middle one. An empty
// range has no position of its own, so it borrows the nearest one inside its parent.
fn anchor_positions(sequence: Span, ranges: [Range]) -> List<Int> {
  proved require are_nested(sequence, ranges) and 1 <= sequence.end - sequence.start < 1 << 63
  claim never panics
  claim result.size == ranges.size
  claim every i, anchor in result { anchor == position_for(sequence, ranges, i) }

  var anchors = List<Int>()
  for range in ranges {
    middle = range.start + range.span().size() / 2
    anchor = match range.parent {
      none => min(middle, sequence.end - 1)
      some(parent) if ranges[parent].span().size() == 0 => anchors[parent]
      some(parent) => min(middle, ranges[parent].end - 1)
    }

    anchors.push(anchor)
  }

  anchors
}

fn first_cell_of(curve: Curve, scale: Scale, position: Int) -> Cell {
  require scale.sequence.has(position) and scale.step_count == curve.cell_count()

  curve.cell_at(scale.steps_at(position).start) else panic("the scale has the path's steps")
}
