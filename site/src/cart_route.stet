// Where the handcart is. It's tall enough for the ball to roll under, so its route is only for
// show, but it steers round the children, who aren't allowed to get out of its way.
import ./camera { street_size }
import ./rules/game { Game }
import ./rules/traffic { pause_ticks }
import ./vector { Vector, in_cm, length_in_cm }

// The cart's nose enters the street as a pause begins, and its tail leaves as the pause ends.
pub const half_cart = 85.0

// How long the cart can be seen in the side lane, before and after a pause.
pub const approach_ticks = 90

const elbow_room = 140.0

// `number` counts the carts that came before this one.
pub data Cart { number: Int, position: Vector, heading: Vector }

// A route bulges up the street by `swerve`, and `twist` bends it into an S.
data Route { lane: F64, swerve: F64 = 0.0, twist: F64 = 0.0 }

pub fn cart_in_view(game: Game, lanes: [Int]) -> Cart? {
  gone = game.timetable.carts_gone(game.tick)
  (number, ticks) = match game.traffic() {
    :cart(ticks_in_street) => (gone, ticks_in_street)
    :clear(wait) if wait <= approach_ticks => (gone, -wait)
    :clear(wait) => (gone - 1, pause_ticks + Int(game.timetable.gap) - wait)
  }

  if number < 0 or ticks > pause_ticks + approach_ticks { return none }
  children =
    game.defenders.map(defender => in_cm(defender.position)) + [in_cm(game.player.position)]
  route = Route.avoiding(children, length_in_cm(lanes[number % lanes.size]))
  heading = (route.at(ticks + 12) - route.at(ticks - 12)).with_length(1.0)
  Cart { number, position: route.at(ticks), heading }
}

fn Route.avoiding(children: [Vector], lane: F64) -> Route {
  var best = Route { lane }, best_merit = Route { lane }.merit(children)
  for swerve in -6..=6 {
    for twist in -1..=1 {
      route = Route { lane, swerve: 55.0 * F64(swerve), twist: 220.0 * F64(twist) }
      merit = route.merit(children)
      if merit > best_merit { (best, best_merit) = (route, merit) }
    }
  }

  best
}

// Room comes first, and then the straighter route wins.
fn Route.merit(self, children: [Vector]) -> F64 {
  @clearance(children) - (@swerve.abs() + @twist.abs()) / 50.0
}

fn Route.clearance(self, children: [Vector]) -> F64 {
  var least = elbow_room
  for ticks in 0..=pause_ticks by 10 {
    place = @at(ticks)
    for child in children { least = min(least, (child - place).length()) }
  }

  least
}

fn Route.at(self, ticks: Int) -> Vector {
  progress = F64(ticks) / F64(pause_ticks)
  away_from_lanes = ((min(progress, 1.0 - progress) - 0.07) * 4.0).clamp(0.0, 1.0)
  freedom = away_from_lanes * away_from_lanes * (3.0 - 2.0 * away_from_lanes)
  Vector(
    @lane + freedom * (@swerve + @twist * (2.0 * progress - 1.0)),
    progress * (street_size.y + 2.0 * half_cart) - half_cart,
  )
}
