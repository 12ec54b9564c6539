// What happened in a game, kept for the diagram, for judging stars and for playing on.
import ./defender { Defender }
import ./game { Events, Game }
import ./ground { Surface }
import ./player { Intent }
import ./point { Point }
import ./units { ticks_per_second }

// `until` is the tick at which the cart left or the game ended, or else the latest tick so far.
pub data Pause { from: Int, until: Int, frozen: List<Defender> }

pub type Happening = touch(number: Int) | bounce(Surface) | pause(Pause)

pub data Mark { tick: Int, what: Happening }

// A frame is the whole game. There's one for the start of every tick, and one for the end. The
// marks are in order. `practice_from` is the tick at which practice last began.
pub type Recording {
  pub readonly frames: List<Game>,
  pub readonly marks: List<Mark> = [],
  pub readonly practice_from: Int? = none,
}
  // Nothing turns practice back into an attempt that counts.
  claim every method {
    if old @practice_from is not none { @practice_from is not none }
  }

pub fn Recording.new(game: Game) -> Recording {
  claim result.frames == [game] and result.marks.is_empty() and result.practice_from is none

  Recording { frames: [game] }
}

// Advances the game by one tick, and records what happened.
pub fn Recording.play(edit self, edit game: Game, intent: Intent) -> Events {
  // The game goes on by one tick, and what's reported is what happened in it.
  claim Game.advance.calls.size <= 1
  claim if old game.outcome is none {
    last Game.advance returned events and result == events
  } else {
    result == Events {} and identical(self, old self)
  }

  // The record gains that tick's frame, touch and bounce, and no others.
  claim if old game.outcome is none { @frames == old @frames + [game] }
  claim @practice_from == old @practice_from
  claim @touches() == old @touches() + if result.is_touch { 1 } else { 0 }
  claim @bounces() == old @bounces() + if result.bounce is some(surface) { [surface] } else { [] }

  // Asking for a stop costs a touch only if that brings a moving ball to rest. So however long it's
  // asked for, a stop is never counted twice.
  claim if intent is :stop and @touches() != old @touches() {
    old game.ball.velocity != Point {} and game.ball.velocity == Point {}
  }

  if game.outcome is not none { return Events {} }
  tick = game.tick
  if game.is_paused() { @extend_pause(game) }
  events = game.advance(intent)
  @frames.push(game)
  if events.is_touch { @marks.push(Mark { tick, what: :touch(@touches() + 1) }) }
  if events.bounce is some(surface) { @marks.push(Mark { tick, what: :bounce(surface) }) }
  events
}

fn Recording.extend_pause(edit self, game: Game) {
  for edit mark in @marks {
    if edit mark.what is :pause(pause) and pause.until == game.tick {
      pause.until += 1
      return
    }
  }

  pause = Pause { from: game.tick, until: game.tick + 1, frozen: game.defenders }
  @marks.push(Mark { tick: game.tick, what: :pause(pause) })
}

// Puts the game back at the start of an earlier tick, and drops all that came after.
pub fn Recording.begin_practice(edit self, edit game: Game, tick: Int) {
  require 0 <= tick < @last_tick()

  claim identical(game, (old @frames)[tick]) and @frames == (old @frames)[..tick + 1]
  claim @practice_from == some(tick)

  // The touches so far are kept, and no mark tells of anything later.
  claim @touches() == (old @marks).count(mark => mark.tick < tick and mark.what is :touch(_))
  claim every mark in @marks {
    mark.tick < tick and if mark.what is :pause(pause) { pause.until <= tick }
  }

  game = copy @frames[tick]
  @frames.truncate(tick + 1)
  @marks = @marks.filter(mark => mark.tick < tick).map(mark => mark.cut_at(tick))
  @practice_from = tick
}

fn Mark.cut_at(self, tick: Int) -> Mark {
  :pause(pause) = @what else return self
  Mark { ..self, what: :pause(Pause { ..pause, until: min(pause.until, tick) }) }
}

// One second before the last touch, or else the kickoff.
pub fn Recording.retry_tick(self) -> Int {
  touch = @marks.last_where(mark => mark.what is :touch(_)) else return 0
  max(0, touch.tick - ticks_per_second)
}

// The nearest tick before this one that has a touch, a bounce or the start of a pause.
pub fn Recording.mark_before(self, tick: Int) -> Int? {
  @marks.map(mark => mark.tick).filter(other => other < tick).max()
}

pub fn Recording.mark_after(self, tick: Int) -> Int? {
  @marks.map(mark => mark.tick).filter(other => other > tick).min()
}

// Any other touch sends the ball on.
pub fn Recording.is_stop(self, mark: Mark) -> Bool {
  mark.what is :touch(_) and @frames[mark.tick + 1].ball.velocity.is_zero()
}

pub fn Recording.is_practice(self) -> Bool { @practice_from is not none }
pub fn Recording.ball_at(self, tick: Int) -> Point { @frames[tick].ball.position }
pub fn Recording.last_tick(self) -> Int { @frames.size - 1 }
pub fn Recording.touches(self) -> Int { @marks.count(mark => mark.what is :touch(_)) }

pub fn Recording.bounces(self) -> List<Surface> {
  @marks.filter_map(mark => if mark.what is :bounce(surface) { some(surface) } else { none })
}

pub fn Recording.pauses(self) -> List<Pause> {
  @marks.filter_map(mark => if mark.what is :pause(pause) { some(pause) } else { none })
}

pub fn Recording.distance_rolled(self, pause: Pause) -> Int {
  var distance = 0
  for tick in pause.from..pause.until {
    distance += @ball_at(tick + 1).minus(@ball_at(tick)).length()
  }

  distance
}

// How many defenders were ahead of the ball when the cart entered, and behind it afterward.
pub fn Recording.defenders_passed(self, pause: Pause) -> Int {
  (start, end) = (@ball_at(pause.from).x, @ball_at(pause.until).x)
  pause.frozen.count(defender => start <= defender.position.x < end)
}
