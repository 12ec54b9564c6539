// The cobbles, and everything that lies on them.
import random { Rng }
import ../camera { street_size }
import ../rules/goal { Goal, goal_line }
import ../rules/ground { Block }
import ../vector { Vector, in_cm, length_in_cm }
import ./pen { Pen, chalk, gold, ink, shade }

const cobble_colors = ["#8d8580", "#918882", "#89817d", "#948a82", "#8b8482"]
const flagstone_colors = ["#cdbba0", "#d3c2a8", "#c8b59b"]
const step_colors = ["#c98a62", "#dba079", "#eab992"]

pub fn draw_cobbles(pen: Pen, low: Vector, high: Vector, edit rng: Rng) {
  pen.box(low.x, low.y, high.x - low.x, high.y - low.y, "#7f7774")
  var x = low.x
  while x < high.x {
    var y = low.y - 50.0 * rng.float()
    while y < high.y {
      length = 42.0 + 20.0 * rng.float()
      pen.box(x, y, 32.0, length - 4.0, cobble_colors[rng.below(cobble_colors.size)], radius: 9.0)
      y += length
    }

    x += 36.0
  }
}

pub fn draw_block(pen: Pen, block: Block, edit rng: Rng) {
  low = in_cm(block.low)
  size = in_cm(block.high) - low
  pen.box(low.x - 3.0, low.y - 3.0, size.x + 10.0, size.y + 12.0, shade, radius: 8.0)
  match block.surface {
    :curb => draw_pavement(pen, low, size, edit rng)
    :step => draw_steps(pen, low, size)
    :door | :wall => pen.box(low.x, low.y, size.x, size.y, gold, radius: 3.0)
    :marker => draw_crate(pen, low, size)
  }
}

fn draw_pavement(pen: Pen, low: Vector, size: Vector, edit rng: Rng) {
  curb = 16.0
  corner = low + curb
  inside = size - 2.0 * curb
  pen.box(low.x, low.y, size.x, size.y, "#efe6d4", radius: 8.0)
  pen.box(corner.x, corner.y, inside.x, inside.y, "#ad9b84")
  columns = (inside.x / 75.0).to_int_clamped(1, 99)
  rows = (inside.y / 45.0).to_int_clamped(1, 99)
  (width, height) = (inside.x / F64(columns), inside.y / F64(rows))
  for column in 0..columns {
    for row in 0..rows {
      stone = corner + Vector(F64(column) * width, F64(row) * height) + 1.5
      color = flagstone_colors[rng.below(flagstone_colors.size)]
      pen.box(stone.x, stone.y, width - 3.0, height - 3.0, color)
    }
  }
}

// Each step is smaller than the one below it, and they all end at the wall.
fn draw_steps(pen: Pen, low: Vector, size: Vector) {
  for level, color in step_colors {
    inset = 30.0 * F64(level)
    (x, y) = (low.x + inset, if low.y == 0.0 { 0.0 } else { low.y + inset })
    pen.box(x - 4.0, y - 4.0, size.x - 2.0 * inset + 8.0, size.y - inset + 8.0, shade, radius: 6.0)
    pen.box(x, y, size.x - 2.0 * inset, size.y - inset, color, radius: 4.0)
  }
}

fn draw_crate(pen: Pen, low: Vector, size: Vector) {
  pen.box(low.x, low.y, size.x, size.y, ink, radius: 5.0)
  pen.box(low.x + 3.0, low.y + 3.0, size.x - 6.0, size.y - 6.0, gold, radius: 3.0)
  pen.line([low + 9.0, low + size - 9.0], "#b9801f", 5.0)
  pen.line([low + Vector(9.0, size.y - 9.0), low + Vector(size.x - 9.0, 9.0)], "#b9801f", 5.0)
}

pub fn draw_goal_line(pen: Pen, goal: Goal) {
  x = length_in_cm(goal_line)
  (left, right) = (length_in_cm(goal.left), length_in_cm(goal.right))
  pen.faded(0.2, () => pen.box(x, left, 250.0, right - left, gold))
  pen.faded(0.5, () => {
    pen.line([Vector(x, 0.0), Vector(x, street_size.y)], chalk, 4.0, dashes: [18.0, 22.0])
  })

  pen.line([Vector(x, left), Vector(x, right)], chalk, 6.0)
}
