// Why a room has just its region's cells.

part of room

spec fn is_box_around(bounds: Rect, curve: Curve, steps: Span) -> Bool {
  is_in_grid(curve.grid(), bounds) and every cell: Cell {
    if curve.covers(steps, cell.x, cell.y) { bounds.has(cell) }
  }
}

spec fn are_walls_of(walls: [Obstacle], bounds: Rect, curve: Curve, steps: Span) -> Bool {
  every cell: Cell {
    if bounds.has(cell) {
      curve.covers(steps, cell.x, cell.y) == every wall in walls { not wall.has(cell) }
    }
  }
}

proof fn rects_stay_in_the_grid(curve: Curve, steps: Span, rects: [Rect], rect: Rect) {
  require rects.has(rect) and is_in_largest_grid(rect)
  require every cell: Cell {
    times_covered(rects, cell) == Int(curve.covers(steps, cell.x, cell.y))
  }

  claim is_in_grid(curve.grid(), rect)

  prove times_covered(rects, Cell { x: rect.x + rect.width - 1, y: rect.y + rect.height - 1 }) > 0
}

proof fn walls_leave_the_region(room: Room, curve: Curve, steps: Span, spot: Spot) {
  require is_box_around(room.bounds, curve, steps)
    and are_walls_of(room.walls, room.bounds, curve, steps)
  claim room.holds(spot) == is_inside(curve, steps, spot)

  if is_inside(curve, steps, spot) {
    region.inside_is_in_the_grid(curve, steps, spot)
    prove room.bounds.has(Cell { x: spot.x, y: spot.y })
    prove room.bounds.has(Cell { x: spot.x + spot.width - 1, y: spot.y + spot.height - 1 })
    prove every wall in room.walls { not share_cells(wall, spot) } by {
      cell = Cell { x: max(wall.x, spot.x), y: max(wall.y, spot.y) }
      prove if share_cells(wall, spot) { wall.has(cell) and curve.covers(steps, cell.x, cell.y) }
    }
  }

  if room.holds(spot) {
    prove every x in spot.x..spot.x + spot.width {
      every y in spot.y..spot.y + spot.height { curve.covers(steps, x, y) }
    } by {
      prove room.bounds.has(Cell { x, y })
      prove every wall in room.walls { not wall.has(Cell { x, y }) }
    }
  }
}
