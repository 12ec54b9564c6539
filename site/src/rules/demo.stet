// A worked example of a street, played by the same rules and with the same moves as a person has.
import ./game { Game }
import ./player { Intent }
import ./point { Point }

pub type Move =
  | dribble(toward: Point, speed: Int, ticks: Int)
  | kick(toward: Point, speed: Int, ticks_lining_up: Int)

pub data Demo { moves: List<Move>, ticks_into_move: Int = 0 }

pub fn Demo.intent(self, game: Game) -> Intent {
  ball = game.ball.position
  match @moves.first() {
    some(:dribble(toward, speed, _)) => :run(toward.minus(ball).with_length(speed))
    some(:kick(toward, speed, delay)) if @ticks_into_move >= delay =>
      :kick(toward.minus(ball).with_length(speed))
    else => :line_up
  }
}

pub fn Demo.count_tick(edit self, is_touch: Bool) {
  @ticks_into_move += 1
  is_done = match @moves.first() {
    some(:dribble(_, _, ticks)) => @ticks_into_move >= ticks
    some(:kick(_, _, _)) => is_touch
    none => false
  }

  if not is_done { return }
  _ = @moves.remove(0)
  @ticks_into_move = 0
}
