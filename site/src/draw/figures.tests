import ../rules/fixtures { empty_street, hard_kick, record }

test "a child who has lined up for a long time is still seen to kick" {
  var game = record(empty_street, [(120, :line_up)]).0
  while not game.advance(hard_kick).is_touch {}
  expect Figure.of_player(game.player).steps is not none
}
