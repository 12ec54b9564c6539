// What the player is asking of the child: the next touch, and otherwise a way to run.
import ./camera { Camera }
import ./next_touch { Interruption, KickControl, NextTouch, StopControl }
import ./rules/ball { Ball }
import ./rules/foresight { next_strike }
import ./rules/game { Game }
import ./rules/player { Intent, sprint_speed }
import ./steering
import ./vector { Vector, in_cm }
import ./windup { Windup }

pub var next_touch = NextTouch.dribble
pub live is_aiming = @next_touch is :held_kick(_, _)

pub fn intent(camera: Camera, game: Game) -> Intent {
  @next_touch.intent() else :run((heading(camera, game) * F64(sprint_speed)).rounded())
}

fn heading(camera: Camera, game: Game) -> Vector {
  steering.heading(camera, in_cm(game.player.position))
}

pub fn hold_kick(control: KickControl, camera: Camera, game: Game) {
  direction = heading(camera, game)
  @next_touch.hold_kick(control, if direction.length() == 0.0 { 0.0 } else { direction.angle() })
}

pub fn aim(seconds: F64, camera: Camera, game: Game) {
  :held_kick(before, held_by) = @next_touch else return
  var windup = Windup { ..before, seconds: before.seconds + seconds }
  if steering.role_of_mouse(kick: held_by) == :aims {
    struck_at = next_strike(game)?.position else game.ball.position
    windup.angle = steering.toward_mouse(camera, in_cm(struck_at)).angle()
  } else {
    windup.turn_toward(heading(camera, game), seconds)
  }

  @next_touch = :held_kick(windup, held_by)
}

pub fn release_kick(camera: Camera, game: Game) {
  if @next_touch is :held_kick(_, :mouse) {
    // There may have been no frame since the mouse was pressed, or last moved.
    aim(0.0, camera, game)
    steering.choose_device(:mouse_kick)
  }

  @next_touch.release_kick()
}

pub fn hold_stop(control: StopControl, ball: Ball) { @next_touch.hold_stop(control, ball) }
pub fn release_stop(control: StopControl) { @next_touch.release_stop(control) }
pub fn interrupt(interruption: Interruption) { @next_touch.interrupt(interruption) }

pub fn count_tick(ball: Ball, is_touch: Bool, was_paused: Bool) {
  @next_touch.count_tick(ball, is_touch, was_paused)
}
