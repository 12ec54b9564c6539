// How far the replay of an attempt has got.
import ./rules/units { ticks_per_second }

// The street stays for a moment after a goal, and then fades into the diagram.
const cheer_seconds = 0.9
const fade_seconds = 0.4
const speed = 2.0

// In seconds, through the cheer, the fade and then the attempt itself.
var playhead = 0.0
var chosen_tick: Int? = none

pub live opacity = if @chosen_tick is none {
  ((@playhead - cheer_seconds) / fade_seconds).clamp(0.0, 1.0)
} else {
  1.0
}

pub fn shown_tick(last_tick: Int) -> Int {
  seconds = (@playhead - cheer_seconds - fade_seconds) * speed
  @chosen_tick else (seconds * F64(ticks_per_second)).to_int_clamped(0, last_tick)
}

pub fn pass_time(seconds: F64) { @playhead += seconds }
pub fn hold_at(tick: Int) { @chosen_tick = tick }

pub fn reset() {
  @playhead = 0.0
  @chosen_tick = none
}

// This skips the cheer and the fade.
pub fn watch_again() {
  reset()
  @playhead = cheer_seconds + fade_seconds
}
