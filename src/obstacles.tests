import random
import ./generators { any_rect, any_scale }
import ./plain { share_a_cell }

fn Tree.depth(self) -> Int {
  if self is :node(node) { 1 + max(node.low.depth(), node.high.depth()) } else { 0 }
}

test "a rectangle that only touches a spot isn't in its way" {
  var obstacles = Obstacles.new(Rect { x: 0, y: 0, width: 9, height: 9 })
  middle = Rect { x: 3, y: 3, width: 3, height: 3 }
  obstacles.add(middle)

  (x, y) = (each(0..=7), each(0..=7))
  found = obstacles.in_the_way_of(Rect { x, y, width: 2, height: 2 })
  expect found == if 2 <= x <= 5 and 2 <= y <= 5 { middle } else { none }
}

test "an obstacle is found whenever a plain list has one" (seed: u64) {
  var rng = random.new(seed)
  limit = each(30, (1 << 31) - 1)
  grid = Rect { x: 0, y: 0, width: any_scale(edit rng, limit), height: any_scale(edit rng, limit) }
  var obstacles = Obstacles.new(grid), added = List<Rect>()
  for _ in 0..60 {
    spot = any_rect(edit rng, grid)
    match obstacles.in_the_way_of(spot) {
      some(found) => expect added.has(found) and share_a_cell(found, spot)
      none => expect not added.any(rect => share_a_cell(rect, spot))
    }

    obstacles.add(spot)
    added.push(spot)
  }
}

test "cells that are added in order, in a corner of the largest grid, make a shallow tree" {
  side = (1 << 31) - 1
  corner = each(0, side - 40)
  var obstacles = Obstacles.new(Rect { x: 0, y: 0, width: side, height: side })
  for i in 0..1600 {
    obstacles.add(Rect { x: corner + i % 40, y: corner + i / 40, width: 1, height: 1 })
  }

  expect obstacles.tree.depth() <= 63
}

test "long rows or columns that are added in order make a shallow tree" {
  side = (1 << 31) - 1
  (length, is_row) = (each(2, 1 << 15, side), each(true, false))
  var obstacles = Obstacles.new(Rect { x: 0, y: 0, width: side, height: side })
  for i in 0..1600 {
    row = Rect { x: 0, y: i, width: length, height: 1 }
    obstacles.add(if is_row { row } else { Rect { x: i, y: 0, width: 1, height: length } })
  }

  expect obstacles.tree.depth() <= 63
}
