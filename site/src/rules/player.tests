const distant_ball = Ball { position: Point.from_cm(3200, 900) }
const standing = Player { position: Point.from_cm(500, 500) }

// Runs for `ticks`, and returns the child and the number of times that a foot came forward.
fn run_for(ticks: Int, velocity: Point) -> (Player, Int) {
  var player = Player { ..standing, velocity: velocity.limited_to(sprint_speed) }, steps = 0
  for _ in 0..ticks {
    next = player.moved(:run(velocity), distant_ball)
    if next.front_foot != player.front_foot { steps += 1 }
    player = next
  }

  (player, steps)
}

test "a child who stands still takes no steps" { expect run_for(60, Point {}) == (standing, 0) }

test "a sprint has fewer steps than a jog" {
  expect run_for(120, Point { x: jog_speed }).1 == 8
  expect run_for(120, Point { x: sprint_speed }).1 == 6
}

test "a child can't outrun a sprint, or leave the street" {
  expect run_for(60, Point { x: 9 * sprint_speed }).0.position.x == 500 * cm + 60 * sprint_speed
  expect run_for(120, Point { y: -sprint_speed }).0.position == Point.from_cm(500, 20)
}

test "a foot reaches a ball in front, and not one behind or far ahead" {
  kick = Intent.kick(Point { x: 9000 })
  expect standing.touch(kick, Ball { position: Point.from_cm(576, 500) }) == Point { x: 9000 }
  expect standing.touch(kick, Ball { position: Point.from_cm(each(470, 577), 500) }) is none
}

test "lining up brings the ball within reach, and leaves it alone" {
  ball = Ball { position: Point.from_cm(each(200, 500, 900), each(300, 500)) }
  var player = standing
  for _ in 0..120 { player = player.moved(:line_up, ball) }
  expect player.touch(:line_up, ball) is none
  expect player.touch(:kick(Point { y: 90_000 }), ball) == Point { y: top_ball_speed }
}

test "a turn at a sprint goes wider than a turn at a jog" {
  turn = Point { y: jog_speed }
  jogging = Player { ..standing, velocity: Point { x: jog_speed } }.nudge(turn)
  sprinting = Player { ..standing, velocity: Point { x: sprint_speed } }.nudge(turn)
  expect jogging.x * 100 / jogging.y == 18
  expect sprinting.x * 100 / sprinting.y is 49..=50
}
