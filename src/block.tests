import random
import ./generators { any_curve }

// That's what keeps a lookup quick, and the recursion in `add_rects` shallow.
test "even the largest parts of a block are one cell broad after 64 splits" (seed: u64) {
  var rng = random.new(seed)
  curve = any_curve(edit rng)

  // An even length can always be crossed.
  rect = Rect { x: 0, y: 0, width: max(2, curve.width / 2 * 2), height: curve.height }
  var block = Block { rect, heading: :east, first_step: 0 }
  for _ in 0..64 {
    if block.breadth() == 1 { break }
    Split { first, middle, last } = block.split()
    block = [first, middle else last, last].max_by(part => part.rect.area()) else panic("no parts")
  }

  expect block.breadth() == 1
}
