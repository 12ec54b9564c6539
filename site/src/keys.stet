// Which job a key does, on any keyboard. Every press goes through here, so none does two.

pub type Job = left | right | up | down | sprint | kick | stop | start_over | take_break

// `place` is the browser's name for where the key is, which goes by QWERTY.
pub table job_of(place: Str, typed: Str) -> Job? {
  "KeyW"                      | _          => :up
  "KeyA"                      | _          => :left
  "KeyS"                      | _          => :down
  "KeyD"                      | _          => :right
  "KeyX"                      | _          => :stop
  "KeyR"                      | _          => :start_over
  _                           | "x" or "X" => :stop
  _                           | "r" or "R" => :start_over
  _                           | "Escape"   => :take_break
  "ArrowUp"                   | _          => :up
  "ArrowLeft"                 | _          => :left
  "ArrowDown"                 | _          => :down
  "ArrowRight"                | _          => :right
  "ShiftLeft" or "ShiftRight" | _          => :sprint
  "Space"                     | _          => :kick
  _                           | _          => none
}

// The job that a key has by its place alone.
pub fn job_of_place(place: Str) -> Job? { job_of(place, "") }

pub proof fn no_layout_misleads(place: Str, typed: Str, other: Str) {
  spec is_fixed = place is "KeyW" | "KeyA" | "KeyS" | "KeyD" | "KeyX" | "KeyR"

  // The keys in these six places have a job, and it's the same whatever they type.
  claim if is_fixed {
    job_of(place, typed) is not none and job_of(place, typed) == job_of(place, other)
  }

  // Just these keys stop the ball, and just these throw an attempt away.
  claim (job_of(place, typed) is some(:stop))
    == (place == "KeyX" or (not is_fixed and typed is "x" | "X"))
  claim (job_of(place, typed) is some(:start_over))
    == (place == "KeyR" or (not is_fixed and typed is "r" | "R"))
}
