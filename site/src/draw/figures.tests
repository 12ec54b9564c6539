import ../rules/fixtures { Urge, empty_street, hard_kick, record }
import ../rules/game { Game }

test "a child who has lined up for a long time is still seen to kick" {
  var game = record(empty_street, [(120, :line_up)]).0
  while not game.advance(hard_kick).is_touch {}
  expect Figure.of_player(game.player).steps is not none
}

test "the legs are drawn moving just when the rules swing them" (moves: List<(u8, Urge)>) {
  var game = Game(empty_street)
  for (ticks, urge) in moves[..min(moves.size, 4)] {
    for _ in 0..ticks {
      if game.outcome is not none { return }
      stride = game.player.stride
      _ = game.advance(urge.intent(run_scale: 70))
      expect (Figure.of_player(game.player).steps is none) == (game.player.stride == stride)
    }
  }
}
