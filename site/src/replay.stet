// How far the replay of an attempt has got.
import ./rules/units { ticks_per_second }

// The street stays for a moment after a goal, and then fades into the diagram.
const cheer_seconds = 0.9
const fade_seconds = 0.4
const speed = 2.0

var seconds_since_end = 0.0
var chosen_tick: Int? = none

pub live opacity = if @chosen_tick is none {
  ((@seconds_since_end - cheer_seconds) / fade_seconds).clamp(0.0, 1.0)
} else {
  1.0
}

pub fn shown_tick(last_tick: Int) -> Int {
  seconds = (@seconds_since_end - cheer_seconds - fade_seconds) * speed
  @chosen_tick else (seconds * F64(ticks_per_second)).to_int_clamped(0, last_tick)
}

pub fn pass_time(seconds: F64) { @seconds_since_end += seconds }
pub fn hold_at(tick: Int) { @chosen_tick = tick }

pub fn reset() {
  @seconds_since_end = 0.0
  @chosen_tick = none
}

pub fn rewind() {
  reset()
  pass_time(cheer_seconds + fade_seconds)
}
