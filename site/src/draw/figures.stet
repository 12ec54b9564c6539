// People and the ball. A pose comes only from the game's state, so whoever is frozen holds it.
import browser
import math { pi, tau }
import ../rules/ball { Ball, ball_radius }
import ../rules/defender { Child, Defender }
import ../rules/player { Player, full_stride }
import ../vector { Vector, in_cm, length_in_cm }
import ./pen { Pen, chalk, gold, ink, scarlet, shade }

pub type Hairstyle = short | pigtails | bun | cap

pub data Look {
  shirt: Text = "#2f6fc4",
  skin: Text,
  hair: Text,
  style: Hairstyle,
  height: F64 = 1.0,
}

// `heading` is a direction in the street. `steps` counts footfalls, and is none for standing still.
pub data Figure { look: Look, position: Vector, heading: Vector, steps: F64? }

fn look_of(child: Child) -> Look {
  match child {
    :pip => Look { skin: "#f6cfae", hair: "#e9bd55", style: :short, height: 0.8 }
    :dot => Look { skin: "#9a6444", hair: "#251a1a", style: :pigtails, height: 0.9 }
    :otto => Look { skin: "#f0bf9b", hair: "#4c6148", style: :cap }
    :mabel => Look { skin: "#f8d6bb", hair: "#c65a24", style: :pigtails }
    :sami => Look { skin: "#c58d5f", hair: "#251a1a", style: :short, height: 1.1 }
    :nell => Look { skin: "#86533a", hair: "#251a1a", style: :bun, height: 1.15 }
  }
}

pub fn Figure.of_player(player: Player) -> Figure {
  steps = F64(player.stride) / F64(full_stride) + F64(Int(player.front_foot))
  Figure {
    look: Look { shirt: scarlet, skin: "#e9b48b", hair: gold, style: :cap },
    position: in_cm(player.position),
    heading: in_cm(player.facing),
    steps: if player.is_stepping { steps } else { none },
  }
}

pub fn Figure.of_defender(defender: Defender) -> Figure {
  has_arrived = defender.target == defender.position
  Figure {
    look: look_of(defender.child),
    position: in_cm(defender.position),
    heading: if has_arrived {
      Vector(-1.0, 0.0)
    } else {
      in_cm(defender.target.minus(defender.position))
    },
    steps: if has_arrived { none } else { length_in_cm(defender.distance_run) / 42.0 },
  }
}

pub fn Figure.draw(self, pen: Pen) {
  heading = pen.camera.turned(@heading.with_length(1.0))
  phase = (@steps else 0.5) * pi
  swing = Vector(heading.x, heading.y * 0.6) * (28.0 * phase.cos())
  lift = if @steps is none { 0.0 } else { 14.0 * phase.sin() }
  pen.standing(@position, () => {
    pen.context.scale(@look.height, @look.height)
    pen.oval(Vector(6.0, 3.0), 32.0, 13.0, shade)
    draw_leg(pen, @look, -8.0, swing + Vector(0.0, min(0.0, lift)))
    draw_leg(pen, @look, 8.0, -swing - Vector(0.0, max(0.0, lift)))
    pen.context.translate(0, -lift.abs() / 4.0)
    draw_body(pen, @look, swing)
    pen.context.translate(heading.x * 3.0, -94.0)
    draw_head(pen, @look, heading)
  })
}

fn draw_limb(pen: Pen, from: Vector, to: Vector, color: Str) {
  pen.line([from, to], ink, 13.0)
  pen.line([from, to], color, 8.0)
}

fn draw_leg(pen: Pen, look: Look, side: F64, reach: Vector) {
  foot = reach + Vector(side, -3.0)
  draw_limb(pen, Vector(side, -36.0), foot, look.skin)
  pen.oval(foot, 11.0, 7.5, ink)
}

fn draw_body(pen: Pen, look: Look, swing: Vector) {
  for side in [-1.0, 1.0] {
    hand = Vector(side * 25.0, -46.0) + swing * (side * 0.5)
    draw_limb(pen, Vector(side * 14.0, -69.0), hand, look.skin)
  }

  pen.box(-19.0, -80.0, 38.0, 52.0, ink, radius: 11.0)
  pen.box(-16.5, -77.5, 33.0, 37.0, look.shirt, radius: 8.0)
  pen.box(-16.5, -56.0, 33.0, 6.0, chalk)
}

fn draw_head(pen: Pen, look: Look, heading: Vector) {
  if look.style == :bun { pen.disc(Vector(0.0, -26.0), 11.0, look.hair) }
  if look.style == :pigtails {
    for x in [-25.0, 25.0] { pen.disc(Vector(x, -6.0), 10.0, look.hair) }
  }

  is_facing_away = heading.y < -0.75
  pen.disc(Vector {}, 22.5, ink)
  pen.disc(Vector {}, 20.0, look.skin)
  if is_facing_away {
    pen.oval(Vector(0.0, -4.0), 20.0, 16.0, look.hair)
  } else {
    draw_face(pen, heading.x * 8.0)
  }

  pen.dome(Vector(0.0, -4.0), 20.0, look.hair)
  if look.style == :cap {
    pen.oval(Vector(heading.x * 12.0, -6.0), 21.0, 4.5, look.hair)
  }
}

fn draw_face(pen: Pen, x: F64) {
  for side in [-6.5, 6.5] { pen.disc(Vector(x + side, 3.0), 2.8, ink) }
  pen.oval(Vector(x, 12.0), 3.5, 2.5, "#8f2d3b")
}

pub fn draw_ball(pen: Pen, position: Vector) {
  radius = length_in_cm(ball_radius)
  pen.standing(position, () => pen.oval(Vector(5.0, 9.0), radius, radius * 0.7, shade))
  pen.disc(position, radius + 1.5, ink)
  pen.disc(position, radius - 1.5, "#fff")
  spin = (position.x + position.y) / (2.0 * radius)
  for patch in 0..3 {
    pen.disc(position + Vector.from_angle(spin + F64(patch) * tau / 3.0) * 10.0, 4.0, scarlet)
  }
}
