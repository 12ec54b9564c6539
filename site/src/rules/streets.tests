import ./fixtures { record }
import ./game { Game }
import ./player { jog_speed, sprint_speed }

test "every street starts with the ball in the open, and keeps its lanes clear" {
  street = each(streets)
  game = Game(street.layout)
  expect game.ball.is_clear(game.blocks) and not street.lanes.is_empty()
  for lane in street.lanes {
    expect not game.blocks.any(block => block.is_hit(Point { x: lane }, 150 * cm))
    expect not game.blocks.any(block => block.is_hit(Point { x: lane, y: street_width }, 150 * cm))
  }
}

test "running straight scores in the first street, and in no other" {
  index = each(0..streets.size)
  (game, _) =
    record(streets[index].layout, [(1500, :run(Point { x: each(jog_speed, sprint_speed) }))])
  expect if index == 0 { game.outcome == :goal } else { game.outcome is some(:tackled(_)) }
}

test "a child who stands still loses the ball in the end" {
  (game, _) = record(each(streets).layout, [(3000, :run(Point {}))])
  expect game.outcome is some(:tackled(_))
}
