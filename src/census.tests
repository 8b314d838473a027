test "the start line is on the course, and the finish line isn't" {
  positions: List<Position> = [-1, -1, 0, 2, 2, 3, 4]
  expect count_heads(positions, 4) == Headcount { waiting: 2, running: 4, finished: 1 }
  expect count_by_meter(positions, 4) == [1, 0, 2, 1]
  expect find_extent(positions, 4) == Extent { rear: -1, front: 4 }
}

type OnShortCourse = i32 where -1 <= it <= 9

test "the counts agree with each other" (first: OnShortCourse, others: List<OnShortCourse>) {
  positions: List<Position> = others.map(position => i32(position)) + [first]
  expect runners_on(count_by_meter(positions, 9)) == count_heads(positions, 9).running

  extent = find_extent(positions, 9)
  expect positions.min() == extent.rear and positions.max() == extent.front
}
