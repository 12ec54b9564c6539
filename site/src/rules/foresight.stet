// What a kick would do. The player is shown this while aiming, and the defenders aren't.
import ./ball { Ball }
import ./game { Game }
import ./ground { Block }
import ./point { Point }
import ./traffic { pause_ticks }

// A kick that's been let go is given up if no foot meets the ball in this many ticks of play.
pub const kick_patience = 60

pub data Strike { position: Point, tick: Int }

// Where and when a foot would meet the ball, if a kick were let go now. That's the same for any
// kick.
pub fn next_strike(game: Game) -> Strike? {
  var future = copy game, waited = 0
  while waited < kick_patience and future.outcome is none {
    if not future.is_paused() { waited += 1 }
    strike = Strike { position: future.ball.position, tick: future.tick }
    if future.advance(:kick(Point {})).is_touch { return strike }
  }

  none
}

// Every place that the ball passes through until it stops, rebounds included.
pub fn whole_roll(ball: Ball, blocks: [Block]) -> List<Point> {
  var places: List<Point> = [ball.position]
  var ahead = ball
  while not ahead.velocity.is_zero() {
    ahead = ahead.roll(blocks).ball
    places.push(ahead.position)
  }

  places
}

// The part of a kick's whole roll that falls in the first pause after the tick at which it's
// struck. It's empty if the ball would have stopped by then, or ended the game by crossing the
// line.
pub fn roll_in_pause(game: Game, roll: [Point], struck_at: Int) -> List<Point> {
  :clear(wait) = game.timetable.traffic(struck_at) else panic("nobody kicks during a pause")
  var last = 0
  while last < min(roll.size - 1, wait + pause_ticks) {
    last += 1
    if game.goal.crossing(roll[last - 1], roll[last]) is not none { break }
  }

  if last > wait { roll[wait..last + 1] } else { [] }
}
