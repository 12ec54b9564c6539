fn crossing_in_cm(from_x: Int, to_x: Int, y: Int) -> Crossing? {
  goal = Goal { left: 400 * cm, right: 600 * cm }
  goal.crossing(Point.from_cm(from_x, y), Point.from_cm(to_x, y))
}

test "a ball that still touches the line hasn't crossed it" {
  expect crossing_in_cm(2995, 3005, 500) is none
  expect crossing_in_cm(3005, 3016, 500) is none
  expect crossing_in_cm(3016, 3017, 500) == :between
}

test "a ball doesn't cross again by rolling on, or by coming back" {
  expect crossing_in_cm(3017, 3030, 500) is none
  expect crossing_in_cm(3020, 3005, 500) is none
}

test "all of the ball has to be between the markers" {
  expect crossing_in_cm(3010, 3020, each(416, 584)) == :between
  expect crossing_in_cm(3010, 3020, each(100, 415, 585)) == :outside
}
