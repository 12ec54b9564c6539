// A weighted touch: held to aim it and choose its weight, and then let go to wait for a foot.
import math { pi, tau }
import ./rules/ball { top_ball_speed }
import ./rules/foresight { kick_patience }
import ./rules/player { Intent }
import ./rules/point { Point }
import ./vector { Vector }

const seconds_to_full_weight = 1.2
const radians_per_second = 1.5

pub data Windup { angle: F64, seconds: F64 = 0.0, is_held_by_mouse: Bool = false }

pub type Kick = idle | held(Windup) | released(velocity: Point, ticks_left: Int)

// It swings from 0 to 1 and back, so a weight that was missed comes round again.
pub fn Windup.weight(self) -> F64 {
  1.0 - ((@seconds / seconds_to_full_weight).floor_mod(2.0) - 1.0).abs()
}

pub fn Windup.velocity(self) -> Point {
  (Vector.from_angle(@angle) * (F64(top_ball_speed) * (0.3 + 0.7 * @weight()))).rounded()
}

// The aim swings gradually, so that four arrow keys can choose any angle.
pub fn Windup.turn_toward(edit self, direction: Vector, seconds: F64) {
  if direction.length() == 0.0 { return }
  turn = (direction.angle() - @angle + pi).floor_mod(tau) - pi
  @angle += turn.clamp(-radians_per_second * seconds, radians_per_second * seconds)
}

pub fn Kick.let_go(self) -> Kick {
  if self is :held(windup) { :released(windup.velocity(), kick_patience) } else { self }
}

pub fn Kick.intent(self) -> Intent? {
  match self {
    :idle => none
    :held(_) => :line_up
    :released(velocity, _) => :kick(velocity)
  }
}

pub fn Kick.after_tick_of_play(self, is_touch: Bool) -> Kick {
  :released(velocity, ticks_left) = self else return self
  if is_touch or ticks_left <= 1 { :idle } else { :released(velocity, ticks_left - 1) }
}
