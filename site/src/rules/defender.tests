const rolling = Ball { position: Point.from_cm(200, 500), velocity: Point { x: 15_000 } }

test "the path of a still ball is the ball" {
  expect visible_path(Ball { position: rolling.position }, []) == [rolling.position]
}

test "the path ends at the next rebound" {
  step = Block { surface: :step, low: Point.from_cm(260, 400), high: Point.from_cm(300, 600) }
  expect visible_path(rolling, [step]).map(point => point.x) == [200_000, 215_000, 229_875]
}

test "a defender heads for the earliest point in reach, and not the nearest one" {
  // The ball moves 10 cm a tick and Dot 2 cm. At tick 29 it's 136 cm off and she covers 100, and
  // by tick 33 it's 106 cm off and she covers 108.
  path: BallPath = List.filled_by(100, tick => Point.from_cm(tick * 10, 500))
  expect Defender(:dot, Point.from_cm(400, 580)).chasing(path).target == Point.from_cm(330, 500)
}

test "a defender who can't get there in time heads for the end of the path" {
  path = visible_path(rolling, [])
  expect Defender(:pip, Point.from_cm(100, 900)).chasing(path).target == path.last()
}

fn expect_planned_meeting(child: Child, position: Point) {
  var defender = Defender(child, position), ball = rolling
  path = visible_path(ball, [])
  tick = defender.meeting_tick(path)
  if not defender.can_reach(path[tick], tick) { return }
  for _ in 0..tick {
    next = defender.chasing(visible_path(ball, []))
    expect next.position.minus(defender.position).length() <= child.speed() + 2
    (defender, ball) = (next, ball.roll([]).ball)
    if defender.can_tackle(ball) { return }
  }

  expect defender.can_tackle(ball)
}

test "a defender meets the ball on time, without speeding" (child: Child, x: u8, y: u8) {
  expect_planned_meeting(child, Point.from_cm(200 + 5 * Int(x), 375 + Int(y)))
}

test "rounding doesn't cost a defender a ball that's only just in reach" {
  expect_planned_meeting(:dot, Point.from_cm(585, 399))
}
