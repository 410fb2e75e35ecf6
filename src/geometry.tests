test "a rectangle may reach past either end of the Ints" {
  endless = Rect { x: 1, y: 1, width: Int.max_value(), height: Int.max_value() }
  expect endless.has(Cell { x: 3, y: 3 })
  expect endless.has(Cell { x: Int.max_value(), y: Int.max_value() })
  expect not endless.has(Cell { x: 3, y: 0 })

  backward = Rect { x: -5, y: 0, width: Int.min_value(), height: 5 }
  expect not backward.has(Cell { x: 3, y: 3 })
}
