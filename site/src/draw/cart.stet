// The handcart, drawn with its nose toward +y.
import math { tau }
import ../cart_route { Cart, half_cart }
import ../vector { Vector }
import ./figures { Figure, Look }
import ./pen { Pen, ink, shade }

// Oranges, cabbages, apples and plums, each with the color of its highlight.
const loads = [
  ("#f08a1d", "#ffc46b"), ("#5f9e45", "#b5df8c"), ("#c9302c", "#ff9580"), ("#6b3f8f", "#b994d6"),
]

const porter = Look {
  shirt: "#4f8241",
  skin: "#e0a887",
  hair: "#5d5866",
  style: :cap,
  height: 1.45,
}

pub fn draw_cart(pen: Pen, cart: Cart) {
  Figure {
    look: porter,
    position: cart.position - cart.heading * (half_cart + 30.0),
    heading: cart.heading,
    steps: cart.position.y / 70.0,
  }.draw(pen)

  pen.placed(cart.position, cart.heading.angle() - tau / 4.0, () => {
    pen.box(-58.0, 18.0 - half_cart, 140.0, 2.0 * half_cart, shade, radius: 14.0)
    for side in [-1.0, 1.0] {
      draw_wheel(pen, side * 68.0, cart.position.y)
      pen.line([Vector(side * 46.0, 0.0), Vector(side * 38.0, -half_cart - 80.0)], "#6e4526", 9.0)
    }

    draw_bed(pen, loads[cart.number % loads.size])
  })
}

fn draw_wheel(pen: Pen, x: F64, distance: F64) {
  pen.box(x - 8.0, -48.0, 16.0, 104.0, ink, radius: 7.0)
  for nail in 0..4 {
    pen.disc(Vector(x, (distance / 2.0 + 22.0 * F64(nail)).floor_mod(88.0) - 40.0), 3.0, "#d8c7a6")
  }
}

fn draw_bed(pen: Pen, load: (Str, Str)) {
  (color, highlight) = load
  pen.box(-58.0, -half_cart, 116.0, 2.0 * half_cart, ink, radius: 9.0)
  pen.box(-55.0, 3.0 - half_cart, 110.0, 2.0 * half_cart - 6.0, "#c08a4e", radius: 7.0)
  pen.box(-45.0, 13.0 - half_cart, 90.0, 2.0 * half_cart - 26.0, "#58371f", radius: 4.0)
  for row in -2..=2 {
    for column in -1..=1 {
      center = Vector(F64(28 * column + 2 * (row % 2)), F64(28 * row))
      pen.disc(center, 14.5, color)
      pen.disc(center - 4.0, 4.5, highlight)
    }
  }
}
