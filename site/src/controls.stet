// What the player is asking of the child: the next touch, and otherwise a way to run.
import ./camera { Camera }
import ./next_touch { Interruption, NextTouch, StopControl }
import ./rules/ball { Ball }
import ./rules/foresight { next_strike }
import ./rules/game { Game }
import ./rules/player { Intent, sprint_speed }
import ./steering
import ./vector { Vector, in_cm }
import ./windup { Windup }

pub var next_touch = NextTouch.dribble
pub live is_aiming = @next_touch is :held_kick(_)

pub fn intent(camera: Camera, game: Game) -> Intent {
  @next_touch.intent() else :run((heading(camera, game) * F64(sprint_speed)).rounded())
}

fn heading(camera: Camera, game: Game) -> Vector {
  steering.heading(camera, in_cm(game.player.position))
}

pub fn hold_kick(camera: Camera, game: Game) {
  direction = heading(camera, game)
  @next_touch.hold_kick(if direction.length() == 0.0 { 0.0 } else { direction.angle() })
}

// If Space or the button is already holding a kick, the mouse takes that one over.
pub fn hold_kick_with_mouse(camera: Camera, game: Game) {
  hold_kick(camera, game)
  :held_kick(windup) = @next_touch else return
  @next_touch = :held_kick(Windup { ..windup, is_held_by_mouse: true })
  steering.prefer_held_keys()
}

pub fn aim(seconds: F64, camera: Camera, game: Game) {
  :held_kick(before) = @next_touch else return
  var windup = Windup { ..before, seconds: before.seconds + seconds }
  struck_at = next_strike(game)?.position else game.ball.position
  if windup.is_held_by_mouse or steering.is_mouse_steering {
    windup.angle = steering.toward_mouse(camera, in_cm(struck_at)).angle()
  } else {
    windup.turn_toward(heading(camera, game), seconds)
  }

  @next_touch = :held_kick(windup)
}

pub fn release_kick(camera: Camera, game: Game) {
  if @next_touch is :held_kick(windup) and windup.is_held_by_mouse {
    // There may have been no frame since the mouse was pressed, or last moved.
    aim(0.0, camera, game)
    steering.prefer_held_keys()
  }

  @next_touch.release_kick()
}

pub fn hold_stop(control: StopControl, ball: Ball) { @next_touch.hold_stop(control, ball) }
pub fn release_stop(control: StopControl) { @next_touch.release_stop(control) }
pub fn interrupt(interruption: Interruption) { @next_touch.interrupt(interruption) }

pub fn count_tick(ball: Ball, is_touch: Bool, was_paused: Bool) {
  @next_touch.count_tick(ball, is_touch, was_paused)
}
