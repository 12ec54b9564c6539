// The parts of a street that never move. There are thousands of cobbles, so they're painted once,
// on a canvas of their own.
import browser
import random
import ../camera { Camera, street_size }
import ../rules/streets { streets }
import ../vector { Vector }
import ./houses
import ./pen { Pen }
import ./road

// How far the picture goes beyond the street, in centimeters.
const margin = Vector(500.0, 560.0)
const full_size = street_size + margin * 2.0

pub type Backdrop { pub readonly canvas: HTMLCanvasElement, context: CanvasRenderingContext2D }

pub fn Backdrop.blank() -> Backdrop? {
  canvas = try document.create_element("canvas").as<HTMLCanvasElement>()
  Backdrop { canvas, context: try canvas.get_context("2d") }
}

pub fn Backdrop.paint(self, street_index: Int) {
  scale = if window.device_pixel_ratio > 1.0 { 0.95 } else { 0.7 }

  // Setting the size also wipes the last street.
  @canvas.width = (full_size.x * scale).to_int_clamped()
  @canvas.height = (full_size.y * scale).to_int_clamped()
  pen = Pen { context: @context, camera: Camera { scale, origin: margin * scale } }
  pen.look_through_camera(1.0)

  street = streets[street_index]
  var rng = random.new(street_index)
  road.draw_cobbles(pen, -margin, street_size + margin, edit rng)
  for block in street.layout.blocks { road.draw_block(pen, block, edit rng) }
  houses.draw_houses(pen, street, edit rng)
  houses.draw_rails(pen, street)
  road.draw_goal_line(pen, street.layout.goal)
  for marker in street.layout.goal.markers() { road.draw_block(pen, marker, edit rng) }
}

pub fn Backdrop.draw(self, pen: Pen) {
  pen.flood("#4a3b3c")
  pen.context.draw_image(@canvas, -margin.x, -margin.y, full_size.x, full_size.y)
}
