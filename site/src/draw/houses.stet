// The houses are folded flat on each side of the street, as in a child's drawing. Each is drawn
// standing on y = 0, and the row on the right is a mirror image.
import browser
import random { Rng }
import ../camera { street_size }
import ../rules/ground { Surface }
import ../rules/streets { Street }
import ../vector { Vector, length_in_cm }
import ./pen { Pen, chalk, gold, ink, scarlet, shade }

const half_lane = 120.0
const beyond_street = 520.0
const wall_colors = ["#e9c891", "#d9917a", "#a9c0b0", "#f0dfc0", "#c5a5b5", "#9db6c9", "#e2ac6d"]
const roof_colors = ["#8c4a3c", "#6d5558", "#9c5a42", "#5d5866"]
const paint_colors = ["#1f6f68", "#27508f", "#8f2d3b", "#3f7035"]

pub fn draw_houses(pen: Pen, street: Street, edit rng: Rng) {
  draw_row(pen, street, entrances(street, is_left: true), edit rng)
  pen.placed(Vector(0.0, street_size.y), 0.0, () => {
    pen.context.scale(1, -1)
    draw_row(pen, street, entrances(street, is_left: false), edit rng)
  })
}

// The middle of each door and flight of steps on one side.
fn entrances(street: Street, is_left: Bool) -> List<(F64, Surface)> {
  street.layout.blocks
    .filter(block => block.surface != :curb and (block.low.y == 0) == is_left)
    .map(block => (length_in_cm(block.low.x + block.high.x) / 2.0, block.surface))
}

fn draw_row(pen: Pen, street: Street, doors: [(F64, Surface)], edit rng: Rng) {
  var left = -beyond_street, color = rng.below(wall_colors.size)
  corners = street.lanes.sorted().map(lane => length_in_cm(lane) - half_lane)
  for corner in corners + [street_size.x + beyond_street] {
    while left < corner {
      var right = left + 330.0 + 130.0 * rng.float()
      while doors.any(((x, _)) => (x - right).abs() < 135.0) { right += 20.0 }
      if right > corner - 220.0 { right = corner }
      color = (color + 1 + rng.below(3)) % wall_colors.size
      draw_shell(pen, left, right, wall_colors[color], edit rng)
      draw_windows(pen, left, right, doors, edit rng)
      left = right
    }

    left = corner + 2.0 * half_lane
  }

  for (x, surface) in doors {
    draw_door(
      pen,
      x,
      if surface == :door { 2 } else { 1 },
      paint_colors[rng.below(paint_colors.size)],
    )
  }
}

fn draw_shell(pen: Pen, left: F64, right: F64, color: Str, edit rng: Rng) {
  (width, height) = (right - left, 265.0 + 50.0 * rng.float())
  pen.box(left, -600.0, width, 600.0, roof_colors[rng.below(roof_colors.size)])
  for row in 1..12 {
    y = -height - 28.0 * F64(row)
    start = Vector(left + 6.0 + 20.0 * F64(row % 2), y)
    pen.line([start, Vector(right - 6.0, y)], shade, 4.0, dashes: [30.0, 10.0])
  }

  pen.box(left, -height, width, height, color)
  pen.box(left, -height, width, 14.0, shade)
  pen.box(left, -height - 8.0, width, 10.0, chalk)
  pen.box(left, -20.0, width, 20.0, shade)
  pen.box(left, -600.0, 5.0, 600.0, shade)
  pen.box(left, -4.0, width, 4.0, ink)
}

fn draw_windows(pen: Pen, left: F64, right: F64, doors: [(F64, Surface)], edit rng: Rng) {
  count = ((right - left) / 125.0).to_int_clamped(1, 9)
  shutters = paint_colors[rng.below(paint_colors.size)]
  is_shop = rng.chance(0.4)
  for index in 0..count {
    x = left + (right - left) * (F64(index) + 0.5) / F64(count)
    draw_window(pen, Vector(x, -205.0), shutters, edit rng)
    if doors.any(((door, _)) => (door - x).abs() < 160.0) { continue }
    draw_window(pen, Vector(x, -80.0), shutters, edit rng)
    if is_shop { draw_awning(pen, x, shutters) }
  }
}

fn draw_window(pen: Pen, center: Vector, shutters: Str, edit rng: Rng) {
  glass = if rng.chance(0.25) { "#ffe3a1" } else { "#526579" }
  has_flowers = rng.chance(0.4)
  pen.placed(center, 0.0, () => {
    pen.faded(0.75, () => pen.box(-42.0, -30.0, 84.0, 60.0, shutters, radius: 3.0))
    pen.box(-26.0, -33.0, 52.0, 66.0, chalk, radius: 3.0)
    for x in [-21.0, 2.0] {
      for y in [-28.0, 2.0] { pen.box(x, y, 19.0, 26.0, glass) }
    }

    if not has_flowers { return }
    for x in [-21.0, -7.0, 7.0, 21.0] {
      pen.disc(Vector(x, 28.0), 10.0, "#4f8241")
      pen.disc(Vector(x + 2.0, 22.0), 4.5, scarlet)
    }

    pen.box(-31.0, 30.0, 62.0, 12.0, "#7a4b35", radius: 3.0)
  })
}

fn draw_awning(pen: Pen, x: F64, color: Str) {
  pen.box(x - 54.0, -118.0, 110.0, 26.0, shade, radius: 8.0)
  for stripe in 0..7 {
    paint = if stripe % 2 == 0 { color } else { chalk }
    pen.box(x - 56.0 + 16.0 * F64(stripe), -138.0, 16.0, 38.0, paint, radius: 6.0)
  }
}

// The doors that the ball can reach are double ones. A single door stands at the top of its steps.
fn draw_door(pen: Pen, x: F64, leaves: Int, color: Str) {
  leaf_width = 92.0
  left = x - leaf_width * F64(leaves) / 2.0
  pen.box(left - 8.0, -150.0, leaf_width * F64(leaves) + 16.0, 150.0, chalk, radius: 6.0)
  for leaf in 0..leaves {
    edge = left + leaf_width * F64(leaf)
    pen.box(edge + 1.0, -142.0, leaf_width - 2.0, 142.0, color, radius: 3.0)
    for y in [-128.0, -58.0] {
      pen.box(edge + 14.0, y, leaf_width - 28.0, 44.0, shade, radius: 4.0)
    }

    pen.ring(Vector(edge + leaf_width / 2.0, -72.0), 8.0, gold, 4.0)
  }
}

// The ball can't leave the street, so each way out is closed by a low rail.
pub fn draw_rails(pen: Pen, street: Street) {
  for x in [-12.0, street_size.x] { pen.box(x, 0.0, 12.0, street_size.y, "#5b4a45") }
  for lane in street.lanes {
    for y in [-10.0, street_size.y] {
      pen.box(length_in_cm(lane) - half_lane, y, 2.0 * half_lane, 10.0, "#5b4a45")
    }
  }
}
