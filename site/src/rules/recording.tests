import ./fixtures { empty_street, guarded_street, hard_kick, record }

const stand = Intent.run(Point {})

test "a pause is one mark, with how far the ball rolled and whom it passed" {
  (_, recording) = record(guarded_street(20), [(13, hard_kick), (209, stand)])
  expect recording.marks.map(mark => mark.tick) == [12, 20]
  expect recording.marks[0].what == :touch(1) and recording.last_tick() == 222

  [pause] = recording.pauses() else panic("there should be one pause")
  expect (pause.from, pause.until) == (20, 210)
  expect recording.defenders_passed(pause) == 2
  expect recording.distance_rolled(pause)
    == recording.frames[210].ball.x - recording.frames[20].ball.x
}

test "a softer touch passes only the nearer of two frozen defenders" {
  (_, recording) = record(guarded_street(20), [(13, :kick(Point { x: 11_000 })), (197, stand)])
  expect recording.pauses().map(pause => recording.defenders_passed(pause)) == [1]
}

test "bounces are marked in order, where the ball was" {
  (_, recording) = record(empty_street, [(13, :kick(Point { x: 3000, y: -15_000 })), (99, stand)])
  expect recording.bounces() == [:wall] and recording.touches() == 1
  expect 16_000 <= recording.frames[recording.marks[1].tick].ball.y < 31_000
}

test "nothing is recorded after the game has ended" {
  (game, recording) = record(guarded_street(100), [(400, hard_kick)])
  expect game.outcome == :tackled(:dot)
  expect recording.last_tick() == game.tick and recording.pauses().is_empty()
}
