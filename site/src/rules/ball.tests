fn block_along_left(surface: Surface) -> Block {
  Block { surface, low: Point.from_cm(400, 0), high: Point.from_cm(800, 100) }
}

test "a rolling ball moves by its velocity and slows down" {
  roll = Ball { position: Point.from_cm(500, 500), velocity: Point { x: 3000 } }.roll([])
  expect roll
    == Roll { ball: Ball { position: Point.from_cm(503, 500), velocity: Point { x: 2955 } } }
}

test "a door gives back the most speed, then a curb, then a step" {
  (surface, speed_out) = each((Surface.door, 2000), (Surface.curb, 1700), (Surface.step, 1000))
  ball = Ball { position: Point.from_cm(500, 117), velocity: Point { x: 3000, y: -2000 } }
  roll = ball.roll([block_along_left(surface)])
  expect roll.bounce == surface
  expect roll.ball.velocity == Point { x: 3000, y: speed_out }
}

test "the end of a step sends the ball back down the street" {
  ball = Ball { position: Point.from_cm(383, 50), velocity: Point { x: 3000, y: 500 } }
  expect ball.roll([block_along_left(:step)]).ball.velocity == Point { x: -1500, y: 500 }
}

test "the ball comes back out of a corner of the street" {
  roll = Ball { position: Point.from_cm(17, 17), velocity: Point { x: -2000, y: -4000 } }.roll([])
  expect roll.bounce == :wall and roll.ball.velocity == Point { x: 700, y: 1400 }
}

test "any kick only loses speed, and stops within five seconds" (x: i16, y: i16, surface: Surface) {
  velocity = Point { x, y }.limited_to(top_ball_speed)
  var ball = Ball { position: Point.from_cm(300, 200), velocity }
  for _ in 0..300 {
    next = ball.roll([block_along_left(surface)]).ball
    expect next.velocity.length() <= ball.velocity.length()
    ball = next
  }

  expect ball.velocity.is_zero()
}
