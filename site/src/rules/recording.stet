// What happened in a game, kept for the diagram and for judging stars.
import ./defender { Defender }
import ./game { Events, Game }
import ./ground { Surface }
import ./player { Intent }
import ./point { Point }

pub data Frame { ball: Point, player: Point }

// `until` is the tick at which the cart left or the game ended, or else the latest tick so far.
pub data Pause { from: Int, until: Int, frozen: List<Defender> }

pub type Happening = touch(number: Int) | bounce(Surface) | pause(Pause)

pub data Mark { tick: Int, what: Happening }

// There's a frame for the start of every tick, and one for the end. The marks are in order.
pub type Recording { pub readonly frames: List<Frame>, pub readonly marks: List<Mark> = [] }

pub fn Recording.new(game: Game) -> Recording { Recording { frames: [frame_of(game)] } }

fn frame_of(game: Game) -> Frame {
  Frame { ball: game.ball.position, player: game.player.position }
}

// Advances the game by one tick, and records what happened.
pub fn Recording.play(edit self, edit game: Game, intent: Intent) -> Events {
  // The game goes on by one tick, and what's reported is what happened in it.
  claim Game.advance.calls.size <= 1
  claim if old game.outcome is none {
    last Game.advance returned events and result == events
  } else {
    result == Events {} and identical(self, old self)
  }

  // The record gains that tick's frame, touch and bounce, and no others.
  claim if old game.outcome is none {
    @frames == old @frames + [Frame { ball: game.ball.position, player: game.player.position }]
  }

  claim @touches() == old @touches() + if result.is_touch { 1 } else { 0 }
  claim @bounces() == old @bounces() + if result.bounce is some(surface) { [surface] } else { [] }

  if game.outcome is not none { return Events {} }
  tick = game.tick
  if game.is_paused() { @extend_pause(game) }
  events = game.advance(intent)
  @frames.push(frame_of(game))
  if events.is_touch { @marks.push(Mark { tick, what: :touch(@touches() + 1) }) }
  if events.bounce is some(surface) { @marks.push(Mark { tick, what: :bounce(surface) }) }
  events
}

fn Recording.extend_pause(edit self, game: Game) {
  for edit mark in @marks {
    if edit mark.what is :pause(pause) and pause.until == game.tick {
      pause.until += 1
      return
    }
  }

  pause = Pause { from: game.tick, until: game.tick + 1, frozen: game.defenders }
  @marks.push(Mark { tick: game.tick, what: :pause(pause) })
}

pub fn Recording.last_tick(self) -> Int { @frames.size - 1 }
pub fn Recording.touches(self) -> Int { @marks.count(mark => mark.what is :touch(_)) }

pub fn Recording.bounces(self) -> List<Surface> {
  @marks.filter_map(mark => if mark.what is :bounce(surface) { some(surface) } else { none })
}

pub fn Recording.pauses(self) -> List<Pause> {
  @marks.filter_map(mark => if mark.what is :pause(pause) { some(pause) } else { none })
}

pub fn Recording.distance_rolled(self, pause: Pause) -> Int {
  var distance = 0
  for tick in pause.from..pause.until {
    distance += @frames[tick + 1].ball.minus(@frames[tick].ball).length()
  }

  distance
}

// How many defenders were ahead of the ball when the cart entered, and behind it afterward.
pub fn Recording.defenders_passed(self, pause: Pause) -> Int {
  (start, end) = (@frames[pause.from].ball.x, @frames[pause.until].ball.x)
  pause.frozen.count(defender => start <= defender.position.x < end)
}
