import ../rules/fixtures { empty_street, hard_kick, record }
import ../rules/game { Game }
import ../rules/player { Intent }
import ../rules/point { Point }

test "a child who has lined up for a long time is still seen to kick" {
  var game = record(empty_street, [(120, :line_up)]).0
  while not game.advance(hard_kick).is_touch {}
  expect Figure.of_player(game.player).steps is not none
}

type Urge = stand | run(x: i8, y: i8) | line_up | kick(x: i8, y: i8)

fn Urge.intent(self) -> Intent {
  match self {
    :stand => :run(Point {})
    :run(x, y) => :run(Point { x, y }.scaled(70, 1))
    :line_up => :line_up
    :kick(x, y) => :kick(Point { x, y }.scaled(150, 1))
  }
}

test "the legs are drawn moving just when the rules swing them" (moves: List<(u8, Urge)>) {
  var game = Game(empty_street)
  for (ticks, urge) in moves[..min(moves.size, 4)] {
    for _ in 0..ticks {
      if game.outcome is not none { return }
      stride = game.player.stride
      _ = game.advance(urge.intent())
      expect (Figure.of_player(game.player).steps is none) == (game.player.stride == stride)
    }
  }
}
