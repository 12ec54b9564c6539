import ./recording { Recording }
import ./streets { streets }

test "every street's demo earns all three stars" {
  street = each(streets)
  var game = Game(street.layout), demo = Demo { moves: street.solution }
  var recording = Recording(game)
  while game.outcome is none {
    demo.count_tick(recording.play(edit game, demo.intent(game)).is_touch)
  }

  expect street.challenge.stars_earned(game, recording) == [:goal, :dare, :few_touches]
}
