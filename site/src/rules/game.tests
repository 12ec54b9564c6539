import ./ball { top_ball_speed }
import ./fixtures { empty_street, guarded_street, hard_kick, jog }
import ./player { jog_speed, sprint_speed }
import ./units { cm }

// Returns every outcome that was reported.
fn play(edit game: Game, intent: Intent, ticks: Int) -> List<Outcome> {
  var outcomes = List<Outcome>()
  for _ in 0..ticks {
    if game.advance(intent).outcome is some(outcome) { outcomes.push(outcome) }
  }

  outcomes
}

test "dribbling up an empty street scores once" {
  var game = Game(empty_street)
  expect play(edit game, :run(Point { x: each(jog_speed, sprint_speed) }), 1000) == [:goal]
}

test "a ball that crosses outside the markers is wide" {
  var game = Game(Layout { ..empty_street, goal: Goal { left: 100 * cm, right: 300 * cm } })
  expect play(edit game, jog, 1000) == [:wide]
}

// The ball runs along 5 m, so it covers 484 cm to 516. The left marker is the 44 cm before `left`.
test "a shot that just clears a marker is a goal or wide, and any nearer one hits it" {
  (left, outcome, bounce) = each<(Int, Outcome?, Surface?)>(
    (484, :goal, none),
    (485, none, :marker),
    (559, none, :marker),
    (560, :wide, none),
  )
  var game = Game(Layout { ..empty_street, goal: Goal { left: left * cm, right: 800 * cm } })
  game.ball = Ball { position: Point.from_cm(2940, 500), velocity: Point { x: top_ball_speed } }
  var events = Events {}
  while events.outcome is none and events.bounce is none { events = game.advance(:line_up) }
  expect events.outcome == outcome and events.bounce == bounce
}

test "a kick straight at a defender is won" {
  var game = Game(guarded_street(9000))
  expect play(edit game, hard_kick, 200) == [:tackled(:dot)]
}

test "the same kick, just before a cart, rolls through the frozen team" {
  var game = Game(guarded_street(20))
  expect play(edit game, hard_kick, 200) == []
  expect game.ball.position.x > 1900 * cm
}

test "a kick that's asked for during a pause waits until the cart has gone" {
  var game = Game(guarded_street(0))
  _ = play(edit game, hard_kick, 190)
  expect game.ball == Ball { position: Point.from_cm(260, 500) }
  _ = play(edit game, hard_kick, 15)
  expect game.ball.velocity.x > 0
}

fn loosest_gap(speed: Int) -> Int {
  var game = Game(empty_street), gap = 0
  while game.advance(:run(Point { x: speed })).outcome is none {
    gap = max(gap, game.ball.position.x - game.player.position.x)
  }

  gap
}

test "the faster the dribble, the further the ball gets from the child" {
  expect loosest_gap(jog_speed) > loosest_gap(jog_speed / 2) + 15 * cm
  expect loosest_gap(sprint_speed) > loosest_gap(jog_speed) + 75 * cm
}

// Asks for a stop until the ball is at rest, and returns how many ticks that took.
fn stop_ball(edit game: Game) -> Int {
  start = game.tick
  while not game.ball.velocity.is_zero() and game.outcome is none { _ = game.advance(:stop) }
  game.tick - start
}

test "at any moment of a jog, a stop takes under half a second and 1.3 m" {
  var game = Game(empty_street)
  _ = play(edit game, jog, each(20..200))
  from = game.ball.position
  expect stop_ball(edit game) <= 30 and game.ball.position.is_within(130 * cm, from)
}

// The child may have run past the ball, and has to turn back for it.
test "a dribble goes on within a second and a half of a stop, however long the child stayed" {
  (speed, ticks, stay) = (each(jog_speed, sprint_speed), each(30..90), each(0, 10, 20, 60))
  var game = Game(empty_street)
  _ = play(edit game, :run(Point { x: speed }), ticks)
  expect stop_ball(edit game) <= 120
  stopped = game.ball
  _ = play(edit game, :stop, stay)
  expect game.ball == stopped and game.player.position.is_within(100 * cm, stopped.position)
  _ = play(edit game, :run(Point { x: speed }), 90)
  expect game.ball.position.x > stopped.position.x
}

test "a defender takes a stopped ball, though the child is standing over it" {
  var game = Game(guarded_street(9000))
  _ = play(edit game, jog, 60)
  _ = stop_ball(edit game)
  stopped = game.ball
  expect play(edit game, :stop, 600) == [:tackled(:dot)] and game.ball == stopped
}
