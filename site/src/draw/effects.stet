// Marks that fade from the street. They're worked out from the recording, and keep no state.
import ../rules/ground { Surface }
import ../rules/recording { Recording }
import ../vector { Vector, in_cm }
import ./pen { Pen, chalk, gold, ink }

const fade_ticks = 36.0

table noise(surface: Surface) -> Str {
  :curb   => "tock"
  :door   => "BANG"
  :step   => "thup"
  :wall   => "scuff"
  :marker => "clonk"
}

// Where the ball was at each tick from `from` to `until`.
pub fn ball_trail(recording: Recording, from: Int, until: Int) -> List<Vector> {
  recording.frames[from..until + 1].map(frame => in_cm(frame.ball.position))
}

pub fn draw_effects(pen: Pen, recording: Recording) {
  for mark in recording.marks {
    ended = if mark.what is :pause(pause) { pause.until } else { mark.tick }
    age = F64(recording.last_tick() - ended) / fade_ticks
    if age >= 1.0 { continue }
    place = in_cm(recording.ball_at(mark.tick))
    above = place + pen.camera.unturned(Vector(0.0, -45.0 - 40.0 * age))
    pen.faded(1.0 - age, () => match mark.what {
      :touch(_) => pen.ring(place, 18.0 + 30.0 * age, chalk, 5.0)
      :bounce(surface) => pen.words(noise(surface), above, 40.0, chalk, outline: ink)
      :pause(_) => pen.line(ball_trail(recording, mark.tick, ended), gold, 12.0)
    })
  }
}
