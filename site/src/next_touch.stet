// What the player wants of the next touch, and all that can drop a kick or a stop: a press of the
// other, an interruption, or a tick that uses it up.
import ./rules/ball { Ball }
import ./rules/foresight { kick_patience }
import ./rules/player { Intent }
import ./rules/point { Point }
import ./rules/units { ticks_per_second }
import ./windup { Windup }

// A tap of Stop is given up if no foot meets the ball in this many ticks of play.
const stop_patience = 2 * ticks_per_second

pub type KickControl = space_or_button | mouse
pub type StopControl = key(place: Text) | right_button | screen_button(pointer: Int)

// A stop lasts while it's held or has ticks left. It can stay on after the ball has been stopped,
// since a ball at rest is never stopped again.
pub type NextTouch =
  | dribble
  | held_kick(windup: Windup, held_by: KickControl)
  | released_kick(velocity: Point, ticks_left: Int)
  | stop(held_by: Set<StopControl>, ticks_left: Int)

// The browser cancels a press when something like an incoming call takes the pointer away.
pub type Interruption = canceled_press | break_taken | attempt_over

table is_dropped(next: NextTouch, interruption: Interruption) -> Bool {
  _                | :attempt_over => true
  :held_kick(_, _) | _             => true
  :stop(_, _)      | :break_taken  => true
  _                | _             => false
}

pub fn NextTouch.interrupt(edit self, interruption: Interruption) {
  if is_dropped(self, interruption) { self = :dribble }
}

// This drops a stop, or a kick that's been let go. A kick that's already held goes on, and the
// mouse takes it over.
pub fn NextTouch.hold_kick(edit self, control: KickControl, angle: F64) {
  if self is not :held_kick(_, _) { self = :held_kick(Windup { angle }, control) }
  if edit self is :held_kick(_, held_by) and control == :mouse { held_by = :mouse }
}

pub fn NextTouch.release_kick(edit self) {
  if self is :held_kick(windup, _) { self = :released_kick(windup.velocity(), kick_patience) }
}

// This drops any kick.
pub fn NextTouch.hold_stop(edit self, control: StopControl, ball: Ball) {
  var held_by = if self is :stop(others, _) { others } else { Set<StopControl>() }
  held_by.add(control)
  self = :stop(held_by, if ball.velocity.is_zero() { 0 } else { stop_patience })
}

pub fn NextTouch.release_stop(edit self, control: StopControl) {
  if edit self is :stop(held_by, _) { held_by.swap_remove(control) }
  @drop_if_used_up()
}

// A touch uses up a kick, and a ball at rest uses up a stop. A cart's pause uses up neither.
pub fn NextTouch.count_tick(edit self, ball: Ball, is_touch: Bool, was_paused: Bool) {
  spent = if was_paused { 0 } else { 1 }
  if edit self is :released_kick(_, ticks_left) {
    ticks_left = if is_touch { 0 } else { ticks_left - spent }
  } else if edit self is :stop(_, ticks_left) {
    ticks_left = if ball.velocity.is_zero() { 0 } else { max(0, ticks_left - spent) }
  }

  @drop_if_used_up()
}

fn NextTouch.drop_if_used_up(edit self) {
  if self is :released_kick(_, 0) or (self is :stop(held_by, 0) and held_by.is_empty()) {
    self = :dribble
  }
}

// A dribble has none, since it goes by the steering.
pub fn NextTouch.intent(self) -> Intent? {
  match self {
    :dribble => none
    :held_kick(_, _) => :line_up
    :released_kick(velocity, _) => :kick(velocity)
    :stop(_, _) => :stop
  }
}
