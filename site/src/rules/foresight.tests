import ./fixtures { empty_street, hard_kick, jog, record, stand }
import ./game { Layout }
import ./streets { streets }
import ./traffic { Timetable }

test "a kick follows the line that was shown, even across a pause" (dribble: u8, across: i8) {
  layout = Layout { ..empty_street, timetable: Timetable { first: 200, gap: 900 } }
  var game = record(layout, [(dribble, jog)]).0
  position = next_strike(game)?.position else return
  velocity = Point { x: 9000, y: 100 * Int(across) }
  shown = whole_roll(Ball { position, velocity }, game.blocks)
  while not game.advance(:kick(velocity)).is_touch {}
  for place in shown[1..] {
    expect game.ball.position == place
    _ = game.advance(:line_up)
  }
}

test "there's a strike point at the kickoff, and none for a ball that's running away" {
  expect next_strike(Game(empty_street)) == Strike { position: Point.from_cm(260, 500), tick: 12 }
  expect next_strike(record(empty_street, [(30, hard_kick)]).0) is none
}

fn foreseen(game: Game, velocity: Point) -> List<Point> {
  strike = next_strike(game) else return []
  roll_in_pause(
    game,
    whole_roll(Ball { position: strike.position, velocity }, game.blocks),
    strike.tick,
  )
}

// Lets the kick go in the game itself, and lists where the ball is as it rolls through the next
// pause.
fn observed(take game: Game, velocity: Point) -> List<Point> {
  var places = List<Point>()
  while game.outcome is none and not game.advance(:kick(velocity)).is_touch {}
  while game.outcome is none and not game.is_paused() { _ = game.advance(stand) }
  while game.outcome is none and game.is_paused() and not game.ball.velocity.is_zero() {
    if places.is_empty() { places.push(game.ball.position) }
    _ = game.advance(stand)
    places.push(game.ball.position)
  }

  places
}

// The kick may be let go before a pause, inside one or between two, and anywhere up the street.
test "the stretch that's foreseen is just where the ball rolls in the next pause" (
  dribble: u8,
  first: u8,
  gap: u8,
  x: i8,
  y: i8,
) {
  timetable = Timetable { first, gap: u16(gap) + 1 }
  layout = Layout { ..streets[4].layout, timetable, defenders: [] }
  (game, _) = record(layout, [(4 * Int(dribble), jog)])
  velocity = Point { x: 110 * Int(x), y: 110 * Int(y) }
  if next_strike(game) is none {
    expect foreseen(game, velocity) == []
  } else {
    expect foreseen(game, velocity) == observed(game, velocity)
  }
}

// Two hard kicks score in this street.
test "the stretch ends where the ball crosses the line, and there's none if that's before the cart" {
  (ended, _) = record(empty_street, [(2000, hard_kick)])
  (early, places) = each((0, 0), (1, 2), (10, 11))
  layout = Layout {
    ..empty_street,
    timetable: Timetable { first: u16(ended.tick - early), gap: 900 },
  }

  (game, _) = record(layout, [(record(layout, [(2000, hard_kick)]).1.marks[1].tick, hard_kick)])
  stretch = foreseen(game, Point { x: 20_000 })
  expect stretch.size == places and (places == 0 or stretch.last() == ended.ball.position)
}

test "a ball that stops just as the cart enters has no stretch" {
  velocity = Point { x: 6000 }
  stops_at = 12 + whole_roll(Ball { position: Point.from_cm(260, 500), velocity }, []).size - 1
  (early, places) = each((-1, 0), (0, 0), (1, 2))
  layout = Layout {
    ..empty_street,
    timetable: Timetable { first: u16(stops_at - early), gap: 900 },
  }

  expect foreseen(Game(layout), velocity).size == places
}
