import ./helpers { kind_at, pumice_at }

test "an obstacle is kept only if the chick can pass it in the lane" {
  grazing = pumice_at(grid.egg.x + chick_radius + 10, 300, 10)
  beside = pumice_at(grid.egg.x + chick_radius + 11, 300, 10)
  course = Course([], [grazing, beside])
  expect course.obstacles == [beside]
  expect kind_at(course, Spot { x: grid.egg.x + 1, y: 300 }) == :pumice
  expect course.obstacle_at(Spot { x: grid.egg.x, y: 300 }) is none
}

test "a wall from side to side gets a gap" {
  wall = List.filled_by(31, i => pumice_at(i * 10, 300, 6))
  expect Course([], wall).obstacles.size == 26
}

test "the lane bends a cell at a time, and stays off the edges" {
  lane = Course(List.filled(500, -1000), []).lane
  expect lane[lane.size - 2] == grid.egg.moved(-1, -1)
  expect lane[0] == Spot { x: 30, y: daylight_row }
}

test "an obstacle is kept only if all of it is below the last 7 cm" {
  (high, deep) = (pumice_at(60, 130, 10), pumice_at(60, 131, 10))
  expect Course([], [high, deep]).obstacles == [deep]
}
