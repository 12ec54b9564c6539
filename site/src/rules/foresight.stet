// What a kick would do. The player is shown this while aiming, and the defenders aren't.
import ./ball { Ball }
import ./game { Game }
import ./ground { Block }
import ./point { Point }

// A kick that's been let go is given up if no foot meets the ball in this many ticks of play.
pub const kick_patience = 60

// Where a foot would meet the ball, if a kick were let go now. That's the same for any kick.
pub fn strike_point(game: Game) -> Point? {
  var future = copy game, waited = 0
  while waited < kick_patience and future.outcome is none {
    if not future.is_paused() { waited += 1 }
    if future.advance(:kick(Point {})).is_touch { return future.ball.position }
  }

  none
}

// Every place that the ball passes through until it stops, rebounds included.
pub fn whole_roll(ball: Ball, blocks: [Block]) -> List<Point> {
  var places: List<Point> = [ball.position]
  var ahead = ball
  while not ahead.velocity.is_zero() {
    ahead = ahead.roll(blocks).ball
    places.push(ahead.position)
  }

  places
}
