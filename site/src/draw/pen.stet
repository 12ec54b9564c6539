// The few shapes that every picture is made of.
import browser
import math { tau }
import ../camera { Camera }
import ../vector { Vector }

pub const ink = "#33282b"
pub const chalk = "#fff8e8"
pub const gold = "#ffcb47"
pub const frost = "#8fdcff"
pub const scarlet = "#e2402f"
pub const shade = "rgb(40 24 40 / 0.25)"

pub data Pen { context: CanvasRenderingContext2D, camera: Camera = Camera {} }

// After this, everything is drawn in the street's centimeters.
pub fn Pen.look_through_camera(self, pixel_ratio: F64) {
  @context.reset_transform()
  @context.scale(pixel_ratio, pixel_ratio)
  @context.translate(@camera.origin.x, @camera.origin.y)
  @context.scale(@camera.scale, @camera.scale)
  if @camera.is_upright { @context.rotate(-tau / 4.0) }
  @context.line_cap = :round
  @context.line_join = :round
}

// Draws with the origin at `place`, and turned by `angle`.
pub fn Pen.placed(self, place: Vector, angle: F64, draw: fn()) {
  @context.save()
  @context.translate(place.x, place.y)
  @context.rotate(angle)
  draw()
  @context.restore()
}

// Draws something at `place` that's the right way up, whichever way the street runs.
pub fn Pen.standing(self, place: Vector, draw: fn()) {
  @placed(place, if @camera.is_upright { tau / 4.0 } else { 0.0 }, draw)
}

pub fn Pen.faded(self, opacity: F64, draw: fn()) {
  before = @context.global_alpha
  @context.global_alpha = before * opacity.clamp(0.0, 1.0)
  draw()
  @context.global_alpha = before
}

// The length in the street that takes this many pixels on the screen.
pub fn Pen.pixels(self, count: F64) -> F64 { count / @camera.scale }

pub fn Pen.flood(self, color: Str) {
  @context.save()
  @context.reset_transform()
  @box(0.0, 0.0, F64(@context.canvas.width), F64(@context.canvas.height), color)
  @context.restore()
}

pub fn Pen.box(self, x: F64, y: F64, width: F64, height: F64, color: Str, radius: F64 = 0.0) {
  @context.begin_path()
  @context.round_rect(x, y, width, height, [radius])
  @fill(color)
}

pub fn Pen.disc(self, center: Vector, radius: F64, color: Str) {
  @oval(center, radius, radius, color)
}

pub fn Pen.oval(self, center: Vector, radius_x: F64, radius_y: F64, color: Str) {
  @context.begin_path()
  @context.ellipse(center.x, center.y, radius_x, radius_y, 0, 0, tau)
  @fill(color)
}

// The top half of a disc.
pub fn Pen.dome(self, center: Vector, radius: F64, color: Str) {
  @context.begin_path()
  @context.arc(center.x, center.y, radius, tau / 2.0, tau)
  @fill(color)
}

pub fn Pen.ring(self, center: Vector, radius: F64, color: Str, width: F64) {
  @context.begin_path()
  @context.arc(center.x, center.y, radius, 0, tau)
  @stroke(color, width)
}

pub fn Pen.line(self, points: [Vector], color: Str, width: F64, dashes: List<F64> = []) {
  @context.begin_path()
  for point in points { @context.line_to(point.x, point.y) }
  @stroke(color, width, dashes)
}

pub fn Pen.words(self, text: Str, center: Vector, size: F64, color: Str, outline: Str? = none) {
  @context.font = "bold {size}px Georgia, 'DejaVu Serif', serif"
  @context.text_align = :center
  @context.text_baseline = :middle
  @context.fill_style = color
  @standing(center, () => {
    if outline is some(outline_color) {
      @set_stroke(outline_color, size / 4.0, [])
      @context.stroke_text(text, 0, 0)
    }

    @context.fill_text(text, 0, 0)
  })
}

fn Pen.fill(self, color: Str) {
  @context.fill_style = color
  @context.fill()
}

fn Pen.stroke(self, color: Str, width: F64, dashes: List<F64> = []) {
  @set_stroke(color, width, dashes)
  @context.stroke()
}

fn Pen.set_stroke(self, color: Str, width: F64, dashes: [F64]) {
  @context.stroke_style = color
  @context.line_width = width
  @context.set_line_dash(dashes)
}
