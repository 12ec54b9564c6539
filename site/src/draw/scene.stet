// Everything in the street that moves.
import ../cart_route { cart_in_view }
import ../rules/defender { Defender, tackle_reach }
import ../rules/game { Game }
import ../rules/player { Player, foot_reach, full_stride }
import ../rules/recording { Recording }
import ../rules/traffic { pause_ticks }
import ../vector { Vector, in_cm, length_in_cm }
import ./cart { draw_cart }
import ./effects { draw_effects }
import ./figures { Figure, draw_ball }
import ./pen { Pen, chalk, frost, ink }

const chase_blue = "#123f86"

pub fn draw_game(pen: Pen, game: Game, recording: Recording, lanes: [Int]) {
  if looks_frozen(game) and game.traffic() is :cart(ticks) { draw_frost(pen, ticks) }
  for defender in game.defenders { draw_chase(pen, defender) }
  draw_reach(pen, game.player)

  // It's drawn from its far end, so that the dots stay still as the ball rolls over them.
  pen.line(game.path().reversed().map(in_cm), chalk, 9.0, dashes: [0.1, 22.0])
  draw_effects(pen, recording)
  draw_people(pen, game)
  draw_ball(pen, in_cm(game.ball.position))
  if cart_in_view(game, lanes) is some(handcart) { draw_cart(pen, handcart) }
}

// A tackle on the last tick before a cart mustn't look as if it came during the pause.
fn looks_frozen(game: Game) -> Bool { game.is_paused() and game.outcome is none }

// The street turns cold for a pause, and thaws just before the end as a warning.
fn draw_frost(pen: Pen, ticks: Int) {
  chill = min(F64(ticks + 1) / 5.0, F64(pause_ticks - ticks) / 30.0)
  pen.faded(chill, () => pen.flood("rgb(50 110 190 / 0.4)"))
}

// Shows how far a defender can stretch, and the point that they're running to.
fn draw_chase(pen: Pen, defender: Defender) {
  (position, target) = (in_cm(defender.position), in_cm(defender.target))
  pen.faded(0.3, () => {
    pen.disc(position, length_in_cm(tackle_reach), chase_blue)
    pen.line([position, target], chase_blue, 4.0, dashes: [14.0, 16.0])
  })

  if position != target { pen.ring(target, 12.0, chase_blue, 5.0) }
}

// The reach of the player's foot lights up each time that one comes forward.
fn draw_reach(pen: Pen, player: Player) {
  glow = 1.0 - F64(player.stride) / F64(full_stride)
  (foot, radius) = (in_cm(player.foot()), length_in_cm(foot_reach))
  pen.faded(0.3 * glow * glow, () => pen.disc(foot, radius, chalk))
  pen.faded(0.2 + 0.5 * glow, () => pen.ring(foot, radius, chalk, 3.0))
}

fn draw_people(pen: Pen, game: Game) {
  var people = game.defenders.map(defender => Figure.of_defender(defender))
  people.push(Figure.of_player(game.player))
  people.sort_by(figure => pen.camera.turned(figure.position).rounded().y)
  for figure in people {
    if looks_frozen(game) { pen.ring(figure.position, 44.0, frost, 6.0) }
    figure.draw(pen)
  }
}

pub fn draw_names(pen: Pen, game: Game) {
  size = max(32.0, pen.pixels(11.0))
  below = pen.camera.unturned(Vector(0.0, 40.0 + size))
  pen.words("You", in_cm(game.player.position) + below, size, chalk, outline: ink)
  for defender in game.defenders {
    pen.words(defender.child.title, in_cm(defender.position) + below, size, chalk, outline: ink)
  }
}
