// The line that a held kick would take.
import ../rules/ball { Ball }
import ../rules/foresight { next_strike, roll_in_pause, whole_roll }
import ../rules/game { Game }
import ../vector { Vector, in_cm }
import ../windup { Windup }
import ./pen { Pen, chalk, gold, ink, scarlet }

pub fn draw_aim(pen: Pen, game: Game, windup: Windup) {
  strike = next_strike(game)
  kicked = Ball { position: strike?.position else game.ball.position, velocity: windup.velocity() }
  roll = whole_roll(kicked, game.blocks)
  line = roll.map(in_cm)

  // The line is faint while the child couldn't get to the ball in time.
  opacity = if strike is none { 0.25 } else { 0.9 }
  strokes = [(chalk, 11.0), (scarlet, 5.0)]
  pen.faded(opacity, () => {
    for (color, width) in strokes { pen.line(line, color, width, dashes: [24.0, 22.0]) }
  })

  if strike is some(struck) {
    stretch = roll_in_pause(game, roll, struck.tick).map(in_cm)
    for (color, width) in [(ink, 20.0), (gold, 14.0)] { pen.line(stretch, color, width) }
  }

  pen.faded(opacity, () => {
    for (color, width) in strokes { pen.ring(line[line.size - 1], 20.0, color, width) }
  })

  pen.standing(in_cm(game.player.position), () => {
    pen.box(-49.0, -156.0, 98.0, 22.0, ink, radius: 8.0)
    pen.box(-45.0, -152.0, 90.0, 14.0, chalk, radius: 5.0)
    pen.box(-45.0, -152.0, 10.0 + 80.0 * windup.weight(), 14.0, scarlet, radius: 5.0)
  })
}
