const x_key = StopControl.key("KeyX")
const resting = Ball { position: Point.from_cm(500, 500) }
const rolling = Ball { ..resting, velocity: Point { x: 5000 } }
const held_kick = NextTouch.held_kick(Windup { angle: 0.0 }, :space_or_button)

fn let_go_kick() -> NextTouch {
  var kick = held_kick
  kick.release_kick()
  kick
}

fn pressed(ball: Ball) -> NextTouch {
  var stop = NextTouch.dribble
  stop.hold_stop(x_key, ball)
  stop
}

fn chase(edit next: NextTouch, ticks: Int, is_paused: Bool = false) {
  for _ in 0..ticks {
    next.count_tick(rolling, is_touch: false, was_paused: is_paused)
  }
}

test "a kick that's let go lasts until a touch, or for a second of play" {
  var kick = let_go_kick(), struck = let_go_kick()
  struck.count_tick(rolling, is_touch: true, was_paused: false)
  expect struck == :dribble
  chase(edit kick, each(0, 190), is_paused: true)
  chase(edit kick, 59)
  expect kick.intent() == :kick(Point { x: 6000 })
  chase(edit kick, 1)
  expect kick == :dribble
}

test "a stop is tried for two seconds from the press, or until it's let go if that's later" {
  held = each(0, 60, 119, 120, 300)
  var stop = pressed(rolling)
  for tick in 0..400 {
    if tick == held { stop.release_stop(x_key) }
    expect (stop.intent() is some(:stop)) == (tick < max(120, held))
    chase(edit stop, 1)
  }
}

test "a stop is held until both the key and the mouse have let go" {
  var stop = pressed(resting)
  stop.hold_stop(:right_button, resting)
  stop.release_stop(x_key)
  expect stop.intent() is some(:stop)
  stop.release_stop(:right_button)
  expect stop.intent() is none
}

test "a pause doesn't use up a tap" {
  var stop = pressed(rolling)
  stop.release_stop(x_key)
  chase(edit stop, 190, is_paused: true)
  chase(edit stop, 119)
  expect stop.intent() is some(:stop)
  chase(edit stop, 1)
  expect stop.intent() is none
}

test "once the ball is at rest, a stop lasts just while it's held" {
  var stop = pressed(each(resting, rolling))
  stop.count_tick(resting, is_touch: false, was_paused: each(true, false))
  expect stop.intent() is some(:stop)
  stop.release_stop(x_key)
  expect stop.intent() is none
}

test "a tap doesn't take even one tick of steering if the ball is at rest" {
  var stop = pressed(resting)
  stop.release_stop(x_key)
  expect stop.intent() is none
}

test "each interruption drops just what it should" {
  (interruption, outlasting) = each<(Interruption, List<NextTouch>)>(
    (:canceled_press, [let_go_kick(), pressed(rolling)]),
    (:break_taken, [let_go_kick()]),
    (:attempt_over, []),
  )
  for before in [held_kick, let_go_kick(), pressed(rolling)] {
    var after = copy before
    after.interrupt(interruption)
    expect after == if outlasting.has(before) { before } else { :dribble }
  }
}
