// An attempt, chalked on a slate as far as a given tick.
import math { tau }
import ../camera { Camera, street_size }
import ../rules/defender { Defender }
import ../rules/game { Game }
import ../rules/ground { Surface }
import ../rules/recording { Happening, Pause, Recording }
import ../story { describe_pause }
import ../vector { Vector, in_cm }
import ./effects { ball_trail }
import ./figures { draw_ball }
import ./pen { Pen, chalk, frost, gold, scarlet }
import ./road { draw_goal_line }

pub const slate = "#263a37"
pub const pink = "#ff9aa8"
pub const defender_blue = "#3d7fe0"
pub const target_violet = "#c9b3ff"
pub const miss_orange = "#ff8a3d"

// Each layer may hide those before it.
pub fn draw_diagram(pen: Pen, game: Game, recording: Recording, tick: Int) {
  frame = recording.frames[tick]
  pauses = recording.pauses().filter(pause => pause.from <= tick)
  marks = marks_so_far(recording, tick)

  // The street and the lines are long, so they can still be followed where they're covered.
  draw_plan(pen, game)
  draw_lines(pen, recording, pauses, tick)

  // The player often stands on a touch, so they're larger than its mark, and go under it.
  pen.disc(in_cm(frame.player.position), text_size(pen.camera) * 1.1, scarlet)
  for mark in marks.on_the_spot { draw_mark(pen, mark.what, mark.place) }

  // Defenders are no larger than a touch's mark, so one would be lost under it.
  draw_defenders(pen, frame.defenders, pauses, tick)
  draw_ending(pen, game, is_reached: tick == recording.last_tick())

  // A stopped ball is often where the tackle comes, so a pin goes over the defender and the ring.
  for mark in marks.pinned { draw_pinned(pen, mark) }

  // The ball is the smallest thing, and the one that the eye follows.
  draw_ball(pen, in_cm(frame.ball.position))
}

data PlacedMark { what: Happening, place: Vector }

// The ball or the next touch is always on a stop's very spot, so its number is pinned beside that.
data Marks { on_the_spot: List<PlacedMark> = [], pinned: List<PlacedMark> = [] }

fn marks_so_far(recording: Recording, tick: Int) -> Marks {
  var marks = Marks {}
  for mark in recording.marks {
    if mark.tick > tick { continue }
    placed = PlacedMark { what: mark.what, place: in_cm(recording.ball_at(mark.tick)) }
    if recording.is_stop(mark) { marks.pinned.push(placed) } else { marks.on_the_spot.push(placed) }
  }

  marks
}

// Lettering shrinks with the street, down to the smallest size that can be read.
fn text_size(camera: Camera) -> F64 { max(40.0, 10.0 / camera.scale) }

fn draw_plan(pen: Pen, game: Game) {
  pen.flood(slate)
  pen.faded(0.04, () => pen.box(0.0, 0.0, street_size.x, street_size.y, chalk))
  draw_outline(pen, Vector {}, street_size)
  for block in game.blocks {
    (low, high) = (in_cm(block.low), in_cm(block.high))
    pen.faded(0.1, () => pen.box(low.x, low.y, high.x - low.x, high.y - low.y, chalk))
    draw_outline(pen, low, high)
  }

  draw_goal_line(pen, game.goal)
}

fn draw_outline(pen: Pen, low: Vector, high: Vector) {
  corners = [low, Vector(high.x, low.y), high, Vector(low.x, high.y), low]
  pen.faded(0.5, () => pen.line(corners, chalk, pen.pixels(1.5), dashes: [170.0, 7.0, 60.0, 6.0]))
}

// The faintest come first: the player's run, each defender's chase, the ball's trail, and then the
// part of that trail that's in a pause.
fn draw_lines(pen: Pen, recording: Recording, pauses: [Pause], tick: Int) {
  size = text_size(pen.camera)
  run = recording.frames[..tick + 1].map(frame => in_cm(frame.player.position))
  pen.faded(0.45, () => pen.line(run, chalk, size / 9.0, dashes: [size / 10.0, size / 2.0]))
  for defender in recording.frames[tick].defenders { draw_chase(pen, defender) }
  pen.line(ball_trail(recording, 0, tick), chalk, pen.pixels(3.0))
  for pause in pauses { draw_pause(pen, recording, pause, tick) }
}

fn draw_chase(pen: Pen, defender: Defender) {
  way = [in_cm(defender.position), in_cm(defender.target)]
  pen.faded(0.6, () => pen.line(way, target_violet, pen.pixels(1.0)))
}

fn draw_pause(pen: Pen, recording: Recording, pause: Pause, tick: Int) {
  size = text_size(pen.camera)
  roll = ball_trail(recording, pause.from, min(pause.until, tick))
  pen.faded(0.2, () => pen.line(roll, gold, size * 1.6))
  pen.line(roll, gold, pen.pixels(6.0))
  if pause_caption(pen.camera, recording, pause) is some(caption) {
    pen.words(caption.text, caption.center, size, gold)
  }
}

// A frozen defender has a cross in place of their initial, which stays there after the pause.
fn draw_defenders(pen: Pen, defenders: [Defender], pauses: [Pause], tick: Int) {
  size = text_size(pen.camera)
  is_frozen = pauses.any(pause => tick <= pause.until)
  for defender in defenders {
    pen.ring(in_cm(defender.target), size * 0.6, target_violet, size / 5.0)
  }

  for defender in defenders {
    place = in_cm(defender.position)
    draw_counter(pen, place, defender_blue)
    if not is_frozen {
      pen.words(defender.child.title[..1], place, size * 0.85, chalk)
    }
  }

  for defender in pauses.flat_map(pause => pause.frozen) { draw_cross(pen, defender) }
}

fn draw_counter(pen: Pen, place: Vector, color: Str) {
  size = text_size(pen.camera)
  pen.disc(place, size * 0.8, slate)
  pen.disc(place, size * 0.7, color)
}

fn draw_cross(pen: Pen, defender: Defender) {
  (place, size) = (in_cm(defender.position), text_size(pen.camera))
  for arm in [Vector(0.45, 0.45), Vector(0.45, -0.45)] {
    pen.line([place - arm * size, place + arm * size], frost, size / 4.0)
  }
}

data Label { text: Text, center: Vector }

fn pause_caption(camera: Camera, recording: Recording, pause: Pause) -> Label? {
  size = text_size(camera)

  // A tall or cramped screen has no room beside the street for the words, which are in the panel
  // too.
  if camera.is_upright or camera.origin.y < 3.4 * size * camera.scale { return none }
  middle = in_cm(recording.ball_at(pause.from).plus(recording.ball_at(pause.until))) / 2.0
  is_odd = recording.pauses().count(other => other.from < pause.from) % 2 == 1
  center = Vector(
    middle.x.clamp(8.0 * size, street_size.x - 8.0 * size),
    if is_odd { street_size.y + 2.8 * size } else { -2.8 * size },
  )
  Label { text: describe_pause(recording, pause), center }
}

const middle_line = street_size.y / 2.0

// How far a label is from what it names, in letters' heights. On an upright screen the words run
// across the street, and so need more room. A miss's label goes toward the middle of the street and
// the others away from it, so that they don't meet.
table Labeled | wide_gap: F64 | upright_gap: F64 {
  bounce      | 1.7           | 2.6
  stop        | 1.7           | 1.7
  miss        | -3.0          | -4.0
}

fn beside(camera: Camera, labeled: Labeled, place: Vector) -> Vector {
  outward = if place.y < middle_line { -1.0 } else { 1.0 }
  gap = if camera.is_upright { labeled.upright_gap } else { labeled.wide_gap }
  place + Vector(0.0, outward * gap * text_size(camera))
}

// A bounce on the very middle line has its label right on it.
fn bounce_label(camera: Camera, surface: Surface, place: Vector) -> Label {
  center = if place.y == middle_line { place } else { beside(camera, :bounce, place) }
  Label { text: surface.name, center }
}

fn miss_label(camera: Camera, text: Str, place: Vector) -> Label {
  center = beside(camera, :miss, place)
  Label { text, center: Vector(max(center.x, text_size(camera)), center.y) }
}

// A miss is marked wherever the slider is, and a goal only once it's reached.
fn draw_ending(pen: Pen, game: Game, is_reached: Bool) {
  place = in_cm(game.ball.position)
  match game.outcome {
    some(:tackled(child)) => draw_miss(pen, place, child.title)
    some(:wide) => draw_miss(pen, place, "Wide")
    else => if is_reached { draw_burst(pen, place, 75.0, gold) }
  }
}

fn draw_miss(pen: Pen, place: Vector, text: Str) {
  size = text_size(pen.camera)
  pen.ring(place, size * 2.0, miss_orange, size / 4.0)
  label = miss_label(pen.camera, text, place)
  pen.words(label.text, label.center, size, miss_orange, outline: slate)
}

fn draw_mark(pen: Pen, what: Happening, place: Vector) {
  size = text_size(pen.camera)
  match what {
    :touch(number) => {
      draw_counter(pen, place, chalk)
      pen.words("{number}", place, size * 0.85, slate)
    }
    :bounce(surface) => {
      draw_burst(pen, place, size, pink)
      label = bounce_label(pen.camera, surface, place)
      pen.words(label.text, label.center, size, pink, outline: slate)
    }
    :pause(_) => {}
  }
}

fn draw_pinned(pen: Pen, mark: PlacedMark) {
  head = beside(pen.camera, :stop, mark.place)
  pen.line([mark.place + (head - mark.place) * 0.3, head], chalk, pen.pixels(2.0))
  draw_mark(pen, mark.what, head)
}

fn draw_burst(pen: Pen, center: Vector, radius: F64, color: Str) {
  for index in 0..8 {
    ray = Vector.from_angle(F64(index) * tau / 8.0) * radius
    pen.line([center + ray * 0.45, center + ray], color, pen.pixels(2.5))
  }
}
