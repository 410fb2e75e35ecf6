test "only so many sizes are remembered, and forgetting them changes no answer" {
  grid = Rect { x: 0, y: 0, width: 3 * most_sizes_remembered, height: 1 }
  var crowd = Crowd.new(grid)
  crowd.add(Rect { ..grid, width: 10 })
  for width in 1..most_sizes_remembered + 10 {
    size = Extent { width, height: 1 }
    var search = Search { size, label: Rect { ..grid, width: 1 } }
    crowd.improve(edit search, Corners.within(grid, size))
    expect search.best?.spot == Rect { x: 10, y: 0, width, height: 1 }
    expect crowd.vacancies.size <= most_sizes_remembered
  }
}
