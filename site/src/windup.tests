test "the weight rises to the hardest kick, and falls again" {
  speeds = [0.0, 0.6, 1.2, 1.8, 2.4].map(seconds => Windup { angle: 0.0, seconds }.velocity().x)
  expect speeds == [6000, 13_000, 20_000, 13_000, 6000]
}

test "the aim turns the short way round, and doesn't overshoot" {
  var windup = Windup { angle: 3.0 }
  windup.turn_toward(Vector(0.0, -1.0), 0.1)
  expect windup.angle.is_near(3.15, 0.001)
  windup.turn_toward(Vector(0.0, -1.0), 9.0)
  expect windup.angle.is_near(1.5 * pi, 0.001)
}
