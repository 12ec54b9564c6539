import ./fixtures { empty_street, hard_kick, record }
import ./game { Layout }
import ./player { jog_speed }
import ./traffic { Timetable }

test "a kick follows the line that was shown, even across a pause" (dribble: u8, across: i8) {
  layout = Layout { ..empty_street, timetable: Timetable { first: 200, gap: 900 } }
  var game = record(layout, [(dribble, :run(Point { x: jog_speed }))]).0
  position = strike_point(game) else return
  velocity = Point { x: 9000, y: 100 * Int(across) }
  shown = whole_roll(Ball { position, velocity }, game.blocks)
  while not game.advance(:kick(velocity)).is_touch {}
  for place in shown[1..] {
    expect game.ball.position == place
    _ = game.advance(:line_up)
  }
}

test "there's a strike point at the kickoff, and none for a ball that's running away" {
  expect strike_point(Game(empty_street)) == Point.from_cm(260, 500)
  expect strike_point(record(empty_street, [(30, hard_kick)]).0) is none
}
