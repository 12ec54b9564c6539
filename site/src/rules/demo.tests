import ./fixtures { record_demo }
import ./streets { streets }

test "every street's demo earns all three stars" {
  street = each(streets)
  (game, recording) = record_demo(street)
  expect street.challenge.stars_earned(game, recording) == [:goal, :dare, :few_touches]
}
