import ./ball { Ball, top_ball_speed }
import ./fixtures { record, stand }
import ./game { Game }
import ./player { jog_speed, sprint_speed }

test "every street starts with the ball in the open, and keeps its lanes clear" {
  street = each(streets)
  game = Game(street.layout)
  expect game.ball.is_clear(game.blocks) and not street.lanes.is_empty()
  for lane in street.lanes {
    expect not game.blocks.any(block => block.is_hit(Point { x: lane }, 150 * cm))
    expect not game.blocks.any(block => block.is_hit(Point { x: lane, y: street_width }, 150 * cm))
  }
}

test "running straight scores in the first street, and in no other" {
  index = each(0..streets.size)
  (game, _) =
    record(streets[index].layout, [(1500, :run(Point { x: each(jog_speed, sprint_speed) }))])
  expect if index == 0 { game.outcome == :goal } else { game.outcome is some(:tackled(_)) }
}

test "a child who stands still loses the ball in the end" {
  (game, _) = record(each(streets).layout, [(3000, stand)])
  expect game.outcome is some(:tackled(_))
}

// The aiming line follows a kick until it stops, and a door takes none of its speed. So a ball
// that rattled between two doors would hang the page.
test "a kick from beside any block stops in six seconds" (dx: i8, dy: i8, x: i16, y: i16) {
  for street in streets {
    blocks = Game(street.layout).blocks
    for corner in blocks.flat_map(block => [block.low, block.high]) {
      position = corner.plus(Point { x: 400 * Int(dx), y: 400 * Int(dy) })
      var ball = Ball { position, velocity: Point { x, y }.limited_to(top_ball_speed) }
      if not ball.is_clear(blocks) { continue }
      for _ in 0..360 {
        if ball.velocity.is_zero() { break }
        ball = ball.roll(blocks).ball
      }

      expect ball.velocity.is_zero()
    }
  }
}
