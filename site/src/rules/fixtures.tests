// Streets and plays that several files' tests share.
import ./ball { top_ball_speed }
import ./defender { Defender }
import ./demo { Demo }
import ./game { Game, Layout }
import ./goal { Goal }
import ./player { Intent, jog_speed, sprint_speed }
import ./point { Point }
import ./recording { Recording }
import ./streets { Street }
import ./traffic { Timetable }
import ./units { cm }

pub const stand = Intent.run(Point {})
pub const jog = Intent.run(Point { x: jog_speed })
pub const sprint = Intent.run(Point { x: sprint_speed })
pub const hard_kick = Intent.kick(Point { x: top_ball_speed })

// An intent that's small enough to be generated.
pub type Urge = stand | run(x: i8, y: i8) | line_up | kick(x: i8, y: i8) | stop

// A run reaches a sprint at the `run_scale` of 70, and asks for too much at a greater one.
pub fn Urge.intent(self, run_scale: Int) -> Intent {
  match self {
    :stand => stand
    :run(x, y) => :run(Point { x, y }.scaled(run_scale, 1))
    :line_up => :line_up
    :kick(x, y) => :kick(Point { x, y }.scaled(150, 1))
    :stop => :stop
  }
}

pub const empty_street = Layout {
  blocks: [],
  goal: Goal { left: 400 * cm, right: 600 * cm },
  timetable: Timetable { first: 9000, gap: 100 },
  defenders: [],
}

// Dot and Pip stand in line between the ball and the goal.
pub fn guarded_street(first_cart: u16) -> Layout {
  Layout {
    ..empty_street,
    timetable: Timetable { first: first_cart, gap: 900 },
    defenders: [Defender(:dot, Point.from_cm(900, 500)), Defender(:pip, Point.from_cm(1200, 500))],
  }
}

// Plays each intent in turn, for its number of ticks.
pub fn record(layout: Layout, moves: [(Int, Intent)]) -> (Game, Recording) {
  var game = Game(layout)
  var recording = Recording(game)
  for (ticks, intent) in moves {
    for _ in 0..ticks { _ = recording.play(edit game, intent) }
  }

  (game, recording)
}

// Plays a street's demo to its end, or else for this many ticks.
pub fn record_demo(street: Street, ticks: Int = 3000) -> (Game, Recording) {
  var game = Game(street.layout), demo = Demo { moves: street.solution }
  var recording = Recording(game)
  while game.outcome is none and game.tick < ticks {
    demo.count_tick(recording.play(edit game, demo.intent(game)).is_touch)
  }

  (game, recording)
}
