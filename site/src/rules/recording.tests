import ./fixtures { Urge, empty_street, guarded_street, hard_kick, jog, record, record_demo, stand }
import ./game { Layout }
import ./streets { streets }
import ./traffic { Timetable }

test "a pause is one mark, with how far the ball rolled and whom it passed" {
  (_, recording) = record(guarded_street(20), [(13, hard_kick), (209, stand)])
  expect recording.marks.map(mark => mark.tick) == [12, 20]
  expect recording.marks[0].what == :touch(1) and recording.last_tick() == 222

  [pause] = recording.pauses() else panic("there should be one pause")
  expect (pause.from, pause.until) == (20, 210)
  expect recording.defenders_passed(pause) == 2
  expect recording.distance_rolled(pause) == recording.ball_at(210).x - recording.ball_at(20).x
}

test "a softer touch passes only the nearer of two frozen defenders" {
  (_, recording) = record(guarded_street(20), [(13, :kick(Point { x: 11_000 })), (197, stand)])
  expect recording.pauses().map(pause => recording.defenders_passed(pause)) == [1]
}

test "bounces are marked in order, where the ball was" {
  (_, recording) = record(empty_street, [(13, :kick(Point { x: 3000, y: -15_000 })), (99, stand)])
  expect recording.bounces() == [:wall] and recording.touches() == 1
  expect 16_000 <= recording.ball_at(recording.marks[1].tick).y < 31_000
}

test "a stop is one touch, marked where the ball stays, and a ball at rest adds none" {
  (game, recording) = record(empty_street, [(60, jog), (300, :stop)])
  expect recording.marks.map(mark => mark.tick) == [13, 28, 43, 74]
  expect recording.marks[3].what == :touch(4) and recording.ball_at(74) == game.ball.position
  expect recording.marks.map(mark => recording.is_stop(mark)) == [false, false, false, true]
  expect record(empty_street, [(300, :stop)]).1.marks.is_empty()
}

test "nothing is recorded after the game has ended" {
  (game, recording) = record(guarded_street(100), [(400, hard_kick)])
  expect game.outcome == :tackled(:dot)
  expect recording.last_tick() == game.tick and recording.pauses().is_empty()
}

// The intent for each tick: first a kick into the wall, and then whatever was generated.
fn intents_of(moves: [(u8, Urge)]) -> List<Intent> {
  List.filled(40, Intent.kick(Point { x: 3000, y: -19_000 }))
    + moves.flat_map(((ticks, urge)) => List.filled(ticks / 4, urge.intent(run_scale: 150)))
}

fn play_all(edit recording: Recording, edit game: Game, intents: [Intent]) {
  for intent in intents { _ = recording.play(edit game, intent) }
}

// The model never goes back. It plays the kept moves and the new ones from the kickoff.
test "practice is just what playing the same moves from the kickoff would have been" (
  rounds: List<(u8, List<(u8, Urge)>)>,
) {
  set_time_limit(120s)
  layout = Layout { ..streets[1].layout, timetable: Timetable { first: 20, gap: 90 } }
  var (game, recording) = record(layout, [])
  var kept = List<Intent>()
  for (share, moves) in rounds {
    kept += intents_of(moves)
    play_all(edit recording, edit game, intents_of(moves))
    (_, model) = record(layout, kept.map(intent => (1, intent)))
    expect recording.frames == model.frames and recording.marks == model.marks

    tick = recording.last_tick() * Int(share) / 256
    recording.begin_practice(edit game, tick)
    kept.truncate(tick)
    (then, so_far) = record(layout, kept.map(intent => (1, intent)))
    expect game == then and recording.frames == so_far.frames and recording.marks == so_far.marks
    expect recording.practice_from == tick
  }
}

test "from every moment of an attempt, the same moves give the same ending" {
  set_time_limit(120s)
  layout = Layout { ..guarded_street(60), timetable: Timetable { first: 60, gap: 150 } }
  intents = intents_of([]) + List.filled(1500, hard_kick)
  (ended, whole) = record(layout, intents.map(intent => (1, intent)))
  expect ended.outcome is not none and whole.pauses().size >= 2 and not whole.bounces().is_empty()
  for tick in 0..whole.last_tick() {
    var game = copy ended, recording = copy whole
    recording.begin_practice(edit game, tick)
    play_all(edit recording, edit game, intents[tick..])
    expect game == ended and recording.marks == whole.marks and recording.is_practice()
  }
}

test "the last touch is retried from a second before it, or else from the kickoff" {
  (_, demo) = record_demo(streets[6])
  expect demo.marks.map(mark => mark.tick) == [13, 28, 43, 87, 174, 190]
  expect demo.retry_tick() == 114
  expect record(guarded_street(9000), [(400, hard_kick)]).1.retry_tick() == 0
  expect record(guarded_street(100), [(400, stand)]).1.retry_tick() == 0
}

// The kick is at 12, the pause starts at 20, and the ball meets the wall during it.
test "a step goes to the nearest touch, bounce or pause, and there's none beyond the last" {
  (_, recording) =
    record(guarded_street(20), [(13, :kick(Point { x: 3000, y: -15_000 })), (99, stand)])
  [12, 20, bounce] =
    recording.marks.map(mark => mark.tick) else panic("there should be three marks")
  ticks = [0, 12, 13, 20, bounce, 112]
  expect ticks.map(tick => recording.mark_after(tick)) == [12, 20, 20, bounce, none, none]
  expect ticks.map(tick => recording.mark_before(tick)) == [none, none, 12, 12, 20, bounce]
}
