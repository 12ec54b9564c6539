// A kick that's being held, to aim it and choose its weight.
import math { pi, tau }
import ./rules/ball { top_ball_speed }
import ./rules/point { Point }
import ./vector { Vector }

const seconds_to_full_weight = 1.2
const radians_per_second = 1.5

pub data Windup { angle: F64, seconds: F64 = 0.0 }

// It swings from 0 to 1 and back, so a weight that was missed comes round again.
pub fn Windup.weight(self) -> F64 {
  1.0 - ((@seconds / seconds_to_full_weight).floor_mod(2.0) - 1.0).abs()
}

pub fn Windup.velocity(self) -> Point {
  (Vector.from_angle(@angle) * (F64(top_ball_speed) * (0.3 + 0.7 * @weight()))).rounded()
}

// The aim swings gradually, so that four arrow keys can choose any angle.
pub fn Windup.turn_toward(edit self, direction: Vector, seconds: F64) {
  if direction.length() == 0.0 { return }
  turn = (direction.angle() - @angle + pi).floor_mod(tau) - pi
  @angle += turn.clamp(-radians_per_second * seconds, radians_per_second * seconds)
}
