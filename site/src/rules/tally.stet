// All the goals that someone has scored, and the stars that they've won.
import json { Json }
import ./stars { Star }

// Stars are kept by the street's name, so that streets can be added or put in another order.
pub data Tally { goals: Int = 0, stars: Map<Text, List<Star>> = Map() }
pub Tally is Json

pub fn Tally.has(self, street: Str, star: Star) -> Bool {
  @stars.get(street) is some(won) and won.has(star)
}

pub fn Tally.add_goal(edit self, street: Str, earned: [Star]) {
  claim @goals == old @goals + 1

  // The street gains just the stars that were earned, and no star is ever lost.
  claim every star: Star {
    @has(street, star) == (earned.has(star) or old @has(street, star))
  }

  claim every other: Text {
    other == street or @stars.get(other) == (old @stars).get(other)
  }

  won = Star.all.filter(star => earned.has(star) or @has(street, star))
  @stars[street] = won
  @goals += 1
}

test "stars add up over several goals, and belong to one street" {
  var tally = Tally {}
  tally.add_goal("High Street", [:goal, :few_touches])
  tally.add_goal("High Street", [:goal, :dare])
  expect tally.goals == 2 and Star.all.all(star => tally.has("High Street", star))
  expect not tally.has("Market Row", :goal)
}
