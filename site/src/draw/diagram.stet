// An attempt, chalked on a slate as far as a given tick.
import math { tau }
import ../camera { Camera, street_size }
import ../rules/defender { Defender }
import ../rules/game { Game }
import ../rules/ground { Surface }
import ../rules/recording { Mark, Pause, Recording }
import ../story { describe_pause }
import ../vector { Vector, in_cm }
import ./effects { ball_trail }
import ./figures { draw_ball }
import ./pen { Pen, chalk, frost, gold, scarlet }
import ./road { draw_goal_line }

pub const slate = "#263a37"
pub const pink = "#ff9aa8"
pub const defender_blue = "#3d7fe0"
pub const target_violet = "#c9b3ff"
pub const miss_orange = "#ff8a3d"

pub fn draw_diagram(pen: Pen, game: Game, recording: Recording, tick: Int) {
  size = text_size(pen.camera)
  pen.flood(slate)
  draw_plan(pen, game)
  run = recording.frames[..tick + 1].map(frame => in_cm(frame.player.position))
  pen.faded(0.45, () => pen.line(run, chalk, size / 9.0, dashes: [size / 10.0, size / 2.0]))
  defenders = recording.frames[tick].defenders
  for defender in defenders { draw_chase(pen, defender) }
  pen.line(ball_trail(recording, 0, tick), chalk, pen.pixels(3.0))
  pauses = recording.pauses().filter(pause => pause.from <= tick)
  for pause in pauses { draw_pause(pen, recording, pause, tick) }

  // The player often stands on a touch, so they're larger than its mark, and go under it.
  pen.disc(run[tick], size * 1.1, scarlet)
  marks = recording.marks.filter(mark => mark.tick <= tick)
  for mark in marks {
    if not recording.is_stop(mark) { draw_mark(pen, mark, in_cm(recording.ball_at(mark.tick))) }
  }

  is_frozen = pauses.any(pause => tick <= pause.until)
  draw_defenders(pen, defenders, is_frozen)
  for defender in pauses.flat_map(pause => pause.frozen) { draw_cross(pen, defender) }

  ending = in_cm(game.ball.position)
  match game.outcome {
    some(:tackled(child)) => draw_miss(pen, ending, child.title)
    some(:wide) => draw_miss(pen, ending, "Wide")
    else => if tick == recording.last_tick() { draw_burst(pen, ending, 75.0, gold) }
  }

  for mark in marks {
    if recording.is_stop(mark) { draw_stop(pen, mark, in_cm(recording.ball_at(mark.tick))) }
  }

  draw_ball(pen, in_cm(recording.ball_at(tick)))
}

// Lettering shrinks with the street, down to the smallest size that can be read.
fn text_size(camera: Camera) -> F64 { max(40.0, 10.0 / camera.scale) }

fn draw_plan(pen: Pen, game: Game) {
  pen.faded(0.04, () => pen.box(0.0, 0.0, street_size.x, street_size.y, chalk))
  draw_outline(pen, Vector {}, street_size)
  for block in game.blocks {
    (low, high) = (in_cm(block.low), in_cm(block.high))
    pen.faded(0.1, () => pen.box(low.x, low.y, high.x - low.x, high.y - low.y, chalk))
    draw_outline(pen, low, high)
  }

  draw_goal_line(pen, game.goal)
}

fn draw_outline(pen: Pen, low: Vector, high: Vector) {
  corners = [low, Vector(high.x, low.y), high, Vector(low.x, high.y), low]
  pen.faded(0.5, () => pen.line(corners, chalk, pen.pixels(1.5), dashes: [170.0, 7.0, 60.0, 6.0]))
}

fn draw_pause(pen: Pen, recording: Recording, pause: Pause, tick: Int) {
  size = text_size(pen.camera)
  roll = ball_trail(recording, pause.from, min(pause.until, tick))
  pen.faded(0.2, () => pen.line(roll, gold, size * 1.6))
  pen.line(roll, gold, pen.pixels(6.0))
  if pause_caption(pen.camera, recording, pause) is some(caption) {
    pen.words(caption.text, caption.center, size, gold)
  }
}

fn draw_chase(pen: Pen, defender: Defender) {
  way = [in_cm(defender.position), in_cm(defender.target)]
  pen.faded(0.6, () => pen.line(way, target_violet, pen.pixels(1.0)))
}

// A frozen defender has a cross in place of their initial.
fn draw_defenders(pen: Pen, defenders: [Defender], is_frozen: Bool) {
  size = text_size(pen.camera)
  for defender in defenders {
    pen.ring(in_cm(defender.target), size * 0.6, target_violet, size / 5.0)
  }

  for defender in defenders {
    place = in_cm(defender.position)
    draw_counter(pen, place, defender_blue)
    if not is_frozen {
      pen.words(defender.child.title[..1], place, size * 0.85, chalk)
    }
  }
}

fn draw_counter(pen: Pen, place: Vector, color: Str) {
  size = text_size(pen.camera)
  pen.disc(place, size * 0.8, slate)
  pen.disc(place, size * 0.7, color)
}

fn draw_cross(pen: Pen, defender: Defender) {
  (place, size) = (in_cm(defender.position), text_size(pen.camera))
  for arm in [Vector(0.45, 0.45), Vector(0.45, -0.45)] {
    pen.line([place - arm * size, place + arm * size], frost, size / 4.0)
  }
}

data Label { text: Text, center: Vector }

fn pause_caption(camera: Camera, recording: Recording, pause: Pause) -> Label? {
  size = text_size(camera)

  // A tall or cramped screen has no room beside the street for the words, which are in the panel
  // too.
  if camera.is_upright or camera.origin.y < 3.4 * size * camera.scale { return none }
  middle = in_cm(recording.ball_at(pause.from).plus(recording.ball_at(pause.until))) / 2.0
  is_odd = recording.pauses().count(other => other.from < pause.from) % 2 == 1
  center = Vector(
    middle.x.clamp(8.0 * size, street_size.x - 8.0 * size),
    if is_odd { street_size.y + 2.8 * size } else { -2.8 * size },
  )
  Label { text: describe_pause(recording, pause), center }
}

fn bounce_label(camera: Camera, surface: Surface, place: Vector) -> Label {
  outward = (place.y - street_size.y / 2.0).sign() * if camera.is_upright { 2.6 } else { 1.7 }
  Label { text: surface.name, center: place + Vector(0.0, outward * text_size(camera)) }
}

// This label goes toward the middle of the street, since a bounce's goes away from it.
fn miss_label(camera: Camera, text: Str, place: Vector) -> Label {
  size = text_size(camera)
  inward = (if place.y < street_size.y / 2.0 { 1.0 } else { -1.0 })
    * if camera.is_upright { 4.0 } else { 3.0 }
  Label { text, center: Vector(max(place.x, size), place.y + inward * size) }
}

fn draw_miss(pen: Pen, place: Vector, text: Str) {
  size = text_size(pen.camera)
  pen.ring(place, size * 2.0, miss_orange, size / 4.0)
  label = miss_label(pen.camera, text, place)
  pen.words(label.text, label.center, size, miss_orange, outline: slate)
}

fn draw_mark(pen: Pen, mark: Mark, place: Vector) {
  size = text_size(pen.camera)
  match mark.what {
    :touch(number) => {
      draw_counter(pen, place, chalk)
      pen.words("{number}", place, size * 0.85, slate)
    }
    :bounce(surface) => {
      draw_burst(pen, place, size, pink)
      label = bounce_label(pen.camera, surface, place)
      pen.words(label.text, label.center, size, pink, outline: slate)
    }
    :pause(_) => {}
  }
}

// The ball or the next touch is always on a stop's very spot, so its number is pinned beside that.
fn draw_stop(pen: Pen, mark: Mark, place: Vector) {
  pin = pin_head(pen.camera, place)
  pen.line([place + (pin - place) * 0.3, pin], chalk, pen.pixels(2.0))
  draw_mark(pen, mark, pin)
}

// It goes away from the middle of the street, since a miss's label goes toward it.
fn pin_head(camera: Camera, place: Vector) -> Vector {
  outward = if place.y < street_size.y / 2.0 { -1.7 } else { 1.7 }
  place + Vector(0.0, outward * text_size(camera))
}

fn draw_burst(pen: Pen, center: Vector, radius: F64, color: Str) {
  for index in 0..8 {
    ray = Vector.from_angle(F64(index) * tau / 8.0) * radius
    pen.line([center + ray * 0.45, center + ray], color, pen.pixels(2.5))
  }
}
