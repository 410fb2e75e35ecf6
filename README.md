# regions

This Stet package turns a long sequence, such as a disk's contents, a recording or a block of addresses, into a map that fits a rectangle of any proportions. It folds the sequence along a Hilbert-style path, so that what's close together in the sequence stays close together on the map.

You give it the size of a grid and a list of nested ranges, such as folders and files. It gives each range a compact region, with an outline to draw and a rectangle for its label. It also tells you what a cell shows, and can place captions so that none collide. The drawing is left to you.

## Making a map
Make a program and add the package to it:

    stet new disk_map tool empty
    cd disk_map
    stet add PATH/TO/THIS/FOLDER local/regions

Put this in src/main.stet. It lays out a disk of 1,600 bytes on a grid of 4 by 4 cells.

```stet
import local/regions { Cell, Layout, Range, Span }

fn main() {
  names = ["photos", "photos/raw", "photos/notes.txt"]
  map = Layout.new(4, 4, Span { start: 0, end: 1600 }, [
    Range { start: 0, end: 1200 },
    Range { start: 0, end: 400, parent: 0 },
    Range { start: 1195, end: 1200, parent: 0 },
  ])

  for region in map.regions {
    corners = region.outline.map(point => "{point.x},{point.y}").join(" ")
    Console.print("{names[region.range]}: {corners}, label {region.label.width} by {region.label.height}")
  }

  for small in map.small_ranges {
    Console.print("{names[small.range]} is in cell {small.cell.x},{small.cell.y}")
  }

  clicked = Cell { x: 1, y: 1 }
  if map.range_at(clicked) is some(range) and map.positions_at(clicked) is some(bytes) {
    Console.print("cell 1,1 is bytes {bytes.start} to {bytes.end}, in {names[range]}")
  }
}
```

Then `stet run src/main.stet` prints:

```text
photos: 0,0 2,0 2,2 4,2 4,4 0,4, label 4 by 2
photos/raw: 0,0 2,0 2,2 0,2, label 2 by 2
photos/notes.txt is in cell 3,2
cell 1,1 is bytes 200 to 300, in photos/raw
```

The first two ranges get regions. The third is shorter than one cell's share of the disk, so it's a *small range*, and gets a cell to stand for it.

demo/ is a larger program to start from. It draws a whole disk as an SVG picture, with names for its folders, its albums and the files that have room. Run it from this folder:

    stet build demo/main.stet -o tmp/demo && tmp/demo 151 90 > tmp/disk.svg

## Using a layout
### What you give it
`Layout.new(width, height, sequence, ranges)` makes a layout. A `Span` or a `Range` includes its start and not its end. A range is known by its index in your list, and its `parent` is the index of an earlier one. Ranges may leave gaps or be empty, and siblings may come in any order.

The input has these limits:
- Each side of the grid has to be from 1 to 2^31 - 1 cells, or the call fails with `BadGrid`.
- The sequence has to have from 1 to 2^63 - 1 positions, or it fails with `BadSequence`.
- A range can't end before it starts, has to be inside the sequence and inside its parent, and has to come after that parent, which isn't the order that `du` prints. Siblings can't overlap, though an empty range never overlaps anything. Otherwise the call fails with `BadRange`.

### What you get
Cell (0, 0) is at the top left, and an outline's point (x, y) is the top left corner of cell (x, y).

`regions` has a region for each range that's at least one cell's share of the sequence. They're in your order, so drawing them in turn puts children on top of their parents. A region's `outline` lists its corners clockwise, without repeating the first. Its `label` is the rectangle of greatest area inside it, and its `steps` are its stretch of the path.

`small_ranges` has each of the other ranges, with the `cell` that stands for it. That's the cell of its middle position, which other small ranges may share. An empty range has the cell of the position where it starts, or of the one before if that's the end of its parent or the sequence. Inside an empty parent, it has the parent's cell.

These calls look things up, and the first three return none for what's outside the grid or the sequence.

| Call | What it gives |
|-|-|
| `cell_of(position)` | The cell that shows a position, or the first if several do |
| `positions_at(cell)` | The span of positions that a cell shows |
| `range_at(cell)` | The innermost range whose region has the cell, if any does |
| `rects_of(positions)` | A few rectangles that cover the cells of any span, as for a selection |

The path itself is the layout's `curve`, and `Curve.new(width, height)` makes one alone. It has `cell_at(step)`, `step_at(cell)`, `rects_of(steps)` and `cell_count()`.

## Captions
A parent's label may cover its children's. To name several levels at once, ask the layout to place captions. List your requests with the most important first, and each one's sizes, in cells, with the best first.

```stet
import local/regions { Extent, Layout, Range, Request, Span }

fn main() {
  names = ["photos", "photos/raw"]
  map = Layout.new(8, 8, Span { start: 0, end: 64 }, [
    Range { start: 0, end: 32 },
    Range { start: 0, end: 16, parent: 0 },
  ])

  requests = [
    Request { range: 0, sizes: [Extent { width: 4, height: 2 }] },
    Request { range: 1, sizes: [Extent { width: 6, height: 1 }, Extent { width: 3, height: 2 }] },
  ]

  for i, answer in map.place_captions(requests, gap: 1) {
    name = names[requests[i].range]
    match answer {
      :placed(at) => Console.print("{name}: size {at.size} at {at.rect.x},{at.rect.y}")
      :no_region | :too_large | :crowded_out => Console.print("{name} goes in the legend")
    }
  }
}
```

That prints:

```text
photos: size 0 at 0,3
photos/raw: size 1 at 0,0
```

A *spot* is a rectangle of the size asked for, never turned or scaled, that's wholly inside the range's region. It may reach outside the label, and lie over the range's children. It's *free* if at least `gap` whole columns, or whole rows, lie between it and each earlier caption. No gap is kept from a region's edge, and sizes and gaps have no upper limit.

Each request in turn, unless it keeps an old place (see Redrawing), takes the first of its sizes that has a free spot. Of those spots, it takes the one whose center is nearest to the label's in a straight line, then the highest, and then the leftmost. A request that isn't placed takes no room.

| Answer | Meaning |
|-|-|
| `placed(caption)` | The caption's `rect`, and the index of the `size` that it has. |
| `no_region` | The range is a small one. |
| `too_large` | None of the sizes has a spot, even with no other captions. |
| `crowded_out` | Some size has a spot, but none has a free one. |

The gap is 0 unless you give one. `place_captions` fails with `BadGap` if it's negative. Otherwise it fails with `BadRequest` at the first request that has an index that isn't a range's, no sizes, or a size with a side below 1.

### Redrawing
To keep names still when you draw a map again, give each request the rectangle that its caption had last time, as in `Request { range, sizes, old_place: caption.rect }`. A new scan may renumber your ranges, so remember the rectangles by name.

When its turn comes, a request keeps its old place if that's a free spot of one of its sizes, even if an earlier size would fit or another spot is nearer to the label's center. The answer is `placed`, with the first size that matches. Otherwise the request is settled as if it had no old place, so a caption does move once its place is no longer wholly inside its region. An old place holds no room before its turn, and is never bad input.

## Speed
Nothing is stored for each cell, so a lookup takes logarithmic time, and a grid can be huge. Laying out a million ranges on a 4K screen's pixels takes about a second.

The time to place captions doesn't depend on the number of cells either. In a crowded region, each different size has to look past the captions in its way once, however many requests list it. These times are for an optimized build, and the grid is 3840 by 2160 unless another is named.

| Input | Time |
|-|-|
| 100,000 ranges of an ordinary disk, in either order, drawn afresh or redrawn | 0.1 to 0.4 s |
| 100,000 files, and then ten to a hundred folders around them that each list 75 sizes | 1.6 s |
| 100,000 folders of one size, in chains that are 1,000 to 100,000 deep | 0.7 to 1.6 s |
| 30,000 captions in one region, of one size or of twenty | 0.5 or 1.1 s |
| 100,000 old places that are rows of 2^30 by 1, in mixed order on the largest grid | 0.1 s |

These kinds of input are still slow:

| Kind | Example | Time |
|-|-|-|
| Very many captions in one region | 100,000 of twenty sizes, or 300,000 of one | 6 or 8 s |
| Hundreds of different sizes in one crowded region, so round your sizes if you can | 30,000 captions of 200 sizes, or of 2,000 | 7 or 15 s |
| | 10,000 captions on the largest grid, each with a size of its own | 35 s, and 0.4 GB |
| Thousands of folders that each try dozens of sizes among their files | 10,000 nested folders that list 75 sizes, after 90,000 files | 13 s |
| Old places that are very long rows or columns, mixed in with short ones | 100,000 rows in one stack on the largest grid, from 1 to 2^30 long | 10 to 45 s |

## What's proved
Stet's prover has checked that these rules hold for every grid, sequence and list of ranges. `stet prove` checks them again.

**Input**
- `Layout.new` refuses the input that breaks the limits above, and accepts all the rest.
- A failure only blames a grid, a sequence or ranges that have the fault that it names.
- `Layout.new` and every lookup come to an end, without a panic. The methods of `Rect`, `Span` and `Range` don't panic either, except that `area` and `size` require an answer that fits in an Int.

**The path**
- It visits each cell exactly once, and always steps to a cell that shares a side.
- It starts at the top left, and ends at the other end of the long side (the top, in a square). If that side is odd and the short one is even, it ends elsewhere on the border.
- `Curve.rects_of` covers each cell of a stretch once, and no others.

**Regions**
- Each range is listed exactly once. It has a region if it's at least one cell's share of the sequence, and is a small range otherwise. Both lists are in your order.
- A region's steps are one unbroken stretch of the path, so its cells are connected. Their number is less than one away from the range's exact share.
- Cut the sequence into equal shares, one for each cell along the path, and call the middle of a share that cell's *middle*. A region has just the cells whose middles fall inside its range.
- A region is inside its parent's, and shares no cell with a sibling's.
- A region is compact: the longer side of the box around it is at most four times what the most compact shape with that many cells would need in that grid.
- An outline is one clockwise loop that encloses exactly its region's cells, and never touches itself. It starts at the left end of the region's top edge, and turns a right angle at every point.
- A label is inside its region, and no larger rectangle is. Ties go to the widest, then the highest, and then the leftmost.

**Mappings**
- Every position has a cell, and every cell shows at least one position. `cell_of` gives the first cell that shows a position.
- A cell shows the position at its middle. If it shows several, they stop short of the middles of the cells before and after it on the path.
- If a range has a region, all of its positions are shown in that region, and each of the region's cells shows at least one of them.
- A small range has the cell of its middle position, or if it's empty, of the position that's named under What you get. That cell is inside the region of each ancestor that has one, though it may be in a sibling's region too.
- `range_at` gives the innermost region that has a cell, and none only if no region has it.
- `Layout.rects_of` covers each cell that shows any of the positions once, and no others.

**Captions**
- `place_captions` refuses the input that's ruled out under Captions, and accepts all the rest. A failure names the gap, or the first request at fault and what's wrong with it. The call comes to an end, without a panic.
- Each request gets just the answer that's described under Captions and Redrawing: the size, the spot, or the reason that it has none.
- A caption lies wholly inside its own range's region, whatever its old place.
- No two captions overlap, or come closer than the gap.
- Every request is answered, and none is left out while one of its sizes has a free spot.
- Adding requests at the end changes no earlier answer.
- A caption keeps an old place that has one of its sizes and is wholly inside its region, unless an earlier caption is too near to that place.
- Asking the same layout again, with the same requests and gap, and each placed caption's rectangle as its old place, changes no answer.

The proofs take it that memory and the stack don't run out, and that Stet's standard library, such as its sorts, does what it says. Nothing is proved about time or memory, or about the demo.

## What's only tested
- The box around a region is at most three times as long as it has to be, which is tighter than what's proved. That's tested on random stretches in grids of every size. The worst one that a search has found is 2.83 times.
- A square whose side is a power of two gets Hilbert's own curve.
- `Curve.rects_of` gives at most three rectangles for each binary digit of the number of cells. Its recursion is some 60 calls deep at most. The only other recursions are in the tree of placed captions, which is about as deep, and in each size's tree of free spots, which stays within 120 levels in the tests.
- A failure is put in the right words.
- If its input has several faults, `Layout.new` names the grid's first, then the sequence's, and then a range's.
- Cells show even runs of positions wherever no region's edge has moved them.
- A program that imports the package can be released. test/readme_examples.sh tries this page's examples, and test/importer_claims.sh and test/importer_round_trips.sh try programs with claims of their own.
- Captions are placed in a few seconds on deep disks, in crowded regions and among long old places. test/speed.sh times those, and draws some of them at random.

Most of what's proved is tested too, against slow versions: cell by cell on small grids, and by rectangles on grids and sequences of any size. test/large.stet runs a million ranges, the largest grid, and ranges nested 100,000 deep, and prints how long each took. test/captions.stet does the same for 100,000 captions, and redraws them after a new scan.

`stet test` runs the tests, and `stet test --scripts` adds the scripts in test/.

## Resting your own claims on the package
Your own claims can rest on those that are written in the package's functions, with no need to cite them. They include the round trips and the path's steps, so a program that has these lemmas can be released:

```stet
import local/regions { Cell, Curve, Layout }

pub proof fn the_mappings_agree(curve: Curve, step: Int, cell: Cell, map: Layout, position: Int) {
  // A step's cell has that step, and a cell's step has that cell.
  claim if curve.cell_at(step) is some(here) { curve.step_at(here) == step }
  claim if curve.step_at(cell) is some(at) { curve.cell_at(at) == cell }

  // The cells of two consecutive steps share a side.
  claim if curve.cell_at(step) is some(here) and curve.cell_at(step + 1) is some(next) {
    (here.x - next.x).abs() + (here.y - next.y).abs() == 1
  }

  // A position's cell shows that position.
  claim if map.cell_of(position) is some(first) {
    map.positions_at(first) is some(shown) and shown.start <= position < shown.end
  }
}
```

Your release proves again what it relies on, which takes about 20 s the first time. Many of the other rules above are proved by lemmas in src/proofs/, which your program can't import. So a claim of yours that needs one, such as that a region is compact, may not be provable.

A library for another language can't hand this package's types on, so copy what it needs into types of its own.

`must not panic` can't be used on code that calls `Layout.new`, `rects_of` or `place_captions`, since their recursion has no proved depth. Write `claim never panics except ["deep recursion"]` there.
