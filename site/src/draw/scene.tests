// These read the canvas in the middle of play, and compare it with the same game played natively.
import test_tabs { TestColor, wait }
import ../helpers/colors
import ../helpers/picture { Picture }
import ../helpers/steps { canvas, choose_street, open_on_phone, open_wide, sign }
import ../rules/defender { visible_path }
import ../rules/fixtures { record_demo }
import ../rules/foresight { whole_roll }
import ../rules/point { Point }
import ../rules/streets { streets }

with test_tabs

// Its lane is 20 m up the street, and its first cart is due from tick 170 until 360.
const market_row = streets[1]
const curbstone_way = streets[2]

fn start(street: Str, button: Str) -> Picture {
  tab = open_wide()
  choose_street(tab, street)
  tab.click(button)
  Picture.in_play(tab)
}

// A test has ten frames a second, so it can only stop at every sixth tick.
fn pass_ticks(ticks: Int) { wait(100ms * (ticks / 6)) }

test "the cart is drawn crossing the street for just as long as everyone has to hold on" {
  set_time_limit(120s)
  picture = start(market_row.name, "Kick off")
  pass_ticks(156)
  for tick in 156..=372 by 6 {
    // This looks along one side of the cart, which is 170 cm long.
    side = List
      .filled_by(100, row => 5.0 + 10.0 * F64(row))
      .filter(y => picture.shows(colors.cart_wood, Vector(2050.0, y)))
    expect side.is_empty() == not sign(picture.tab).starts_with("Hold on!")
    expect side.is_empty() == not (170 <= tick < 360)

    // The cobbles turn blue too, until the street begins to thaw.
    cobble = picture.color_at(Vector(2600.0, 300.0))
    expect 330 < tick < 360 or (cobble.b > cobble.r) == (170 <= tick < 360)

    nose = (1000.0 + 170.0) * F64(tick - 170) / 190.0
    if side.last() is some(front) { expect front.is_near(min(nose, 1000.0), 16.0) }
    if side.first() is some(back) { expect back.is_near(max(nose - 170.0, 0.0), 16.0) }
    pass_ticks(6)
  }
}

// The defenders differ in height, so this looks at several heights for their shirts.
fn are_drawn_in_place(picture: Picture, game: Game) -> Bool {
  picture.shows_player(game) and game.defenders.all(defender => {
    [52.0, 58.0, 64.0, 70.0].any(height => {
      picture.shows(colors.defender_shirt, in_cm(defender.position) - Vector(0.0, height))
    })
  })
}

// The colors all over a child, from the feet to the hair.
fn pose(picture: Picture, position: Point) -> List<TestColor> {
  List.filled_by(9 * 16, spot => {
    picture.color_at(in_cm(position) + Vector(F64(spot % 9 - 4) * 10.0, F64(spot / 9 - 13) * 10.0))
  })
}

test "through a pause the children are drawn where they froze, in one pose, and then run on" {
  set_time_limit(120s)
  (frozen, _) = record_demo(market_row, ticks: 170)
  children = frozen.defenders.map(defender => defender.position) + [frozen.player.position]
  picture = start(market_row.name, "Show me how")
  pass_ticks(174)
  var poses = List<List<List<TestColor>>>()
  for tick in 174..360 by 6 {
    expect are_drawn_in_place(picture, frozen)

    // By these ticks the ball has rolled past them all, and the street hasn't begun to thaw.
    if tick is 240 | 246 | 282 | 324 { poses.push(children.map(child => pose(picture, child))) }
    pass_ticks(6)
  }

  expect poses.size == 4 and poses.all(later => later == poses[0])
  pass_ticks(30)
  expect not are_drawn_in_place(picture, frozen)
  expect are_drawn_in_place(picture, record_demo(market_row, ticks: 390).0)
}

// Places a centimeter apart, along a ball's way.
fn places_along(way: [Point]) -> List<Vector> {
  var places: List<Vector> = [in_cm(way[0])]
  for point in way {
    loop {
      gap = in_cm(point) - places[places.size - 1]
      if gap.length() < 1.0 { break }
      places.push(places[places.size - 1] + gap.with_length(1.0))
    }
  }

  places
}

// Whether the ball or a defender may be drawn over this place.
fn is_hidden(game: Game, place: Vector) -> Bool {
  (place - in_cm(game.ball.position)).length() < 20.0 or game.defenders.any(defender => {
    gap = place - in_cm(defender.position)
    gap.x.abs() < 50.0 and -150.0 < gap.y < 50.0
  })
}

fn count_chalk(picture: Picture, places: [Vector]) -> Int {
  places.count(place => picture.shows(colors.chalk, place))
}

// In Curbstone Way the ball hits the curb at tick 130. In Market Row, tick 222 is in the pause.
// None of these comes straight after a touch, when the targets are still on the path from before
// it.
test "the dotted line is the visible path, and the points that are chased are ringed on it" {
  set_time_limit(120s)
  (street, tick) =
    each((curbstone_way, 96), (curbstone_way, 138), (market_row, 168), (market_row, 222))
  (game, _) = record_demo(street, ticks: tick)
  picture = start(street.name, "Show me how")
  pass_ticks(tick)
  expect picture.shows_ball(game)

  // Each 25 cm of the path has a dot and a gap.
  path = visible_path(game.ball, game.blocks)
  stretches = places_along(path)
    .chunks(25)
    .list()
    .filter(places => places.size == 25 and not places.any(place => is_hidden(game, place)))
  expect stretches.size >= 15
  for places in stretches { expect 0 < count_chalk(picture, places) < 15 }
  expect picture.shows(colors.chalk, in_cm(path[path.size - 1]))

  // A target stays where it was through a pause, though the ball rolls past it.
  if game.is_paused() { return }
  expect game.defenders.all(defender => path.has(defender.target))
  targets = game.defenders
    .map(defender => in_cm(defender.target))
    .filter(target => not is_hidden(game, target))
  expect not targets.is_empty()
  for target in targets {
    expect picture.shows(colors.chased_point, target + Vector(0.0, 12.0))
  }
}

test "the dotted line doesn't give away where the ball goes after a rebound" {
  set_time_limit(120s)
  (game, _) = record_demo(curbstone_way, ticks: 96)
  picture = start(curbstone_way.name, "Show me how")
  pass_ticks(96)
  rebound = whole_roll(game.ball, game.blocks)[visible_path(game.ball, game.blocks).size..]
  places = places_along(rebound)[10..].filter(place => not is_hidden(game, place))
  expect places.size > 300 and count_chalk(picture, places) == 0
}

// At tick 384 of this demo the pause has just ended, and the ball is 18 m ahead of the child.
test "on a phone the player's child is still in sight after a long kick" {
  set_time_limit(120s)
  tab = open_on_phone()
  tab.tap("High Street, 0 stars")
  tab.tap("Show me how")
  pass_ticks(384)
  height = tab.bounding_box(canvas()).height
  expect List.filled_by(80, row => height - 1.0 - 2.0 * F64(row)).any(y => {
    [200.0, 205.0, 210.0].any(x => tab.color_at(canvas(), x, y) == colors.player)
  })
}
