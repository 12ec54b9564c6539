import ./fixtures { empty_street, guarded_street, hard_kick, record }
import ./game { Layout }
import ./point { Point }
import ./traffic { Timetable }
import ./player

// Kicks as hard as possible at every chance, which takes two touches to score.
fn stars_for(layout: Layout, dare: Dare, most_touches: Int) -> List<Star> {
  (game, recording) = record(layout, [(2000, hard_kick)])
  Challenge { dare, most_touches }.stars_earned(game, recording)
}

test "the star for few touches allows exactly that many" {
  expect stars_for(empty_street, :rebound(:door), 2) == [:goal, :few_touches]
  expect stars_for(empty_street, :rebound(:door), 1) == [:goal]
}

test "rolling past two frozen defenders meets a dare of two, and not of three" {
  expect stars_for(guarded_street(20), :roll_past(2), 0) == [:goal, :dare]
  expect stars_for(guarded_street(20), :roll_past(3), 0) == [:goal]
}

test "a goal after a pause isn't a goal in a pause" {
  expect stars_for(guarded_street(20), :score_in_pause, 0) == [:goal]
  late_cart = Layout { ..empty_street, timetable: Timetable { first: 260, gap: 900 } }
  expect stars_for(late_cart, :score_in_pause, 0) == [:goal, :dare]
}

test "a rebound has to be off the surface that the dare names" {
  back_heel = player.Intent.kick(Point { x: -9000 })
  (game, recording) = record(empty_street, [(13, back_heel), (60, :line_up), (2000, hard_kick)])
  expect game.outcome == :goal
  expect Dare.rebound(:wall).is_met(recording) and not Dare.rebound(:curb).is_met(recording)
}

test "a lost ball earns nothing, however few the touches" {
  expect stars_for(guarded_street(9000), :roll_past(0), 99) == []
}
