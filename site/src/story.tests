import ./rules/fixtures { empty_street, guarded_street, hard_kick, record }
import ./rules/point { Point }
import ./rules/traffic { Timetable }

// The ball leaves at 20,000 and loses 25 and a 150th each tick. Summed from 8 ticks after the kick
// to 198, that's 23,750 × 150 × (0.9479 - 0.2660) - 3,750 × 190, or 17.2 m.
test "a pause tells how far the ball rolled, and past how many" {
  (_, recording) = record(guarded_street(20), [(2000, hard_kick)])
  expect story(recording) == ["1 touch", "pause: 17.2 m past 2 frozen", "1 touch"]
}

test "a bounce ends a run of touches" {
  (_, recording) =
    record(empty_street, [(13, :kick(Point { x: -9000 })), (60, :line_up), (2000, hard_kick)])
  expect story(recording) == ["1 touch", "off a wall", "2 touches"]
}

// Carts are in the street from 300 to 490, and from 590 to 780.
test "a tackle is timed by the nearer cart, and by the coming one on a tie" {
  (tick, words) = each(
    (1, "5.0 s before the cart"),
    (293, "0.2 s before the cart"),
    (294, "0.1 s before the cart"),
    (300, "0.1 s before the cart"),
    (491, "0.1 s after the cart left"),
    (539, "0.9 s after the cart left"),
    (540, "0.9 s before the cart"),
    (590, "0.1 s before the cart"),
    (810, "0.5 s after the cart left"),
  )
  timing = Timetable { first: 300, gap: 100 }.timing(tick)
  expect describe_tackle(:otto, timing) == "Otto got there {words}"
}
