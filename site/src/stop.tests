import ./rules/point { Point }

const x_key = StopControl.key("KeyX")
const resting = Ball { position: Point.from_cm(500, 500) }
const rolling = Ball { ..resting, velocity: Point { x: 5000 } }

fn pressed(ball: Ball) -> Stop {
  var stop = Stop {}
  stop.press(x_key, ball)
  stop
}

fn chase(edit stop: Stop, ticks: Int, is_paused: Bool = false) {
  for _ in 0..ticks { stop.count_tick(rolling, is_paused) }
}

test "a stop is tried for two seconds from the press, or until it's let go if that's later" {
  held = each(0, 60, 119, 120, 300)
  var stop = pressed(rolling)
  for tick in 0..400 {
    if tick == held { stop.let_go(x_key) }
    expect (stop.intent() is some(:stop)) == (tick < max(120, held))
    chase(edit stop, 1)
  }
}

test "a stop is held until both the key and the mouse have let go" {
  var stop = pressed(resting)
  stop.press(:right_button, resting)
  stop.let_go(x_key)
  expect stop.intent() is some(:stop)
  stop.let_go(:right_button)
  expect stop.intent() is none
}

test "a pause doesn't use up a tap" {
  var stop = pressed(rolling)
  stop.let_go(x_key)
  chase(edit stop, 190, is_paused: true)
  chase(edit stop, 119)
  expect stop.intent() is some(:stop)
  chase(edit stop, 1)
  expect stop.intent() is none
}

test "once the ball is at rest, a stop lasts just while it's held" {
  var stop = pressed(each(resting, rolling))
  stop.count_tick(resting, each(true, false))
  expect stop.intent() is some(:stop)
  stop.let_go(x_key)
  expect stop.intent() is none
}

test "a tap doesn't take even one tick of steering if the ball is at rest" {
  var stop = pressed(resting)
  stop.let_go(x_key)
  expect stop.intent() is none
}
