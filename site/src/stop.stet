// The player's wish to stop the ball, which lasts for a while after a press and while it's held.
import ./rules/ball { Ball }
import ./rules/player { Intent }
import ./rules/units { ticks_per_second }

// A tap is given up if no foot meets the ball in this many ticks of play.
const stop_patience = 2 * ticks_per_second

pub type StopControl = key(place: Text) | right_button | screen_button(pointer: Int)

// It can stay on after the ball has been stopped, since a ball at rest is never stopped again.
pub data Stop { held_by: Set<StopControl> = Set(), ticks_left: Int = 0 }

pub fn Stop.press(edit self, control: StopControl, ball: Ball) {
  @held_by.add(control)
  @ticks_left = if ball.velocity.is_zero() { 0 } else { stop_patience }
}

pub fn Stop.let_go(edit self, control: StopControl) { @held_by.swap_remove(control) }

pub fn Stop.intent(self) -> Intent? {
  if @held_by.is_empty() and @ticks_left == 0 { none } else { :stop }
}

pub fn Stop.count_tick(edit self, ball: Ball, was_paused: Bool) {
  if ball.velocity.is_zero() {
    @ticks_left = 0
  } else if @ticks_left > 0 and not was_paused {
    @ticks_left -= 1
  }
}
