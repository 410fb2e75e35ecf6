// The plain values that the package takes and returns. The grid's top left cell is (0, 0), x grows
// to the right, and y grows downward.
//
// Other claims are stated with these types' methods. So a slip in one would change the code and
// those claims together, if it didn't have a claim of its own.

pub data Cell { x: Int, y: Int }

// A point where grid lines cross. Point (x, y) is the top left corner of cell (x, y).
pub data Point { x: Int, y: Int }

// A rectangle of whole cells, whose top left cell is (x, y).
pub data Rect { x: Int, y: Int, width: Int, height: Int }

// The area has to fit in an Int, as it does for any rectangle that the package returns.
pub fn Rect.area(self) -> Int {
  require Int.min_value() <= i128(@width) * @height <= Int.max_value()
  claim never panics
  claim result == @height * @width

  @width * @height
}

pub fn Rect.has(self, cell: Cell) -> Bool {
  claim never panics
  claim result == (0 <= cell.x - @x < @width and 0 <= cell.y - @y < @height)

  @x <= cell.x < i128(@x) + @width and @y <= cell.y < i128(@y) + @height
}

// A width and a height, in cells.
pub data Extent { width: Int, height: Int }

pub spec fn share_side(a: Cell, b: Cell) -> Bool {
  (a.x == b.x and (a.y == b.y + 1 or b.y == a.y + 1))
    or (a.y == b.y and (a.x == b.x + 1 or b.x == a.x + 1))
}

// The numbers from `start` up to, but not including, `end`. They're positions in the sequence or
// steps of the path.
pub data Span { start: Int, end: Int }

// The size has to fit in an Int, as it does for any span that the package returns.
pub fn Span.size(self) -> Int {
  require Int.min_value() <= i128(@end) - @start <= Int.max_value()
  claim never panics
  claim @start + result == @end

  @end - @start
}

pub fn Span.has(self, number: Int) -> Bool {
  claim never panics
  claim result == (number >= @start and number + 1 <= @end)

  @start <= number < @end
}

// Whether another span is inside this one, and doesn't run backward.
pub fn Span.encloses(self, inner: Span) -> Bool {
  claim never panics
  claim result
    == (max(@start, inner.start) == inner.start
      and min(@end, inner.end) == inner.end
      and inner.end - inner.start >= 0)

  @start <= inner.start <= inner.end <= @end
}
