// These read the canvas in the middle of play, and compare it with the same game played natively.
import test_tabs { TestColor, wait }
import ../playing { Picture, open_wide, sign }
import ../rules/fixtures { record_demo }
import ../rules/point { Point }
import ../rules/streets { streets }

with test_tabs

// Its lane is 20 m up the street, and its first cart is due from tick 170 until 360.
const market_row = streets[1]

const cart_wood = "#c08a4e"
const player_shirt = "#e2402f"
const defender_shirt = "#2f6fc4"

fn start(street: Str, button: Str) -> Picture {
  tab = open_wide()
  tab.click("{street}, 0 stars")
  tab.click(button)
  Picture.in_play(tab)
}

// A test has ten frames a second, so it can only stop at every sixth tick.
fn pass_ticks(ticks: Int) { wait(100ms * (ticks / 6)) }

test "the cart is drawn crossing the street for just as long as everyone has to hold on" {
  set_time_limit(120s)
  picture = start(market_row.name, "Kick off")
  pass_ticks(156)
  for tick in 156..=372 by 6 {
    // This looks along one side of the cart, which is 170 cm long.
    side = List
      .filled_by(100, row => 5.0 + 10.0 * F64(row))
      .filter(y => picture.shows(cart_wood, Vector(2050.0, y)))
    expect side.is_empty() == not sign(picture.tab).starts_with("Hold on!")
    expect side.is_empty() == not (170 <= tick < 360)

    nose = (1000.0 + 170.0) * F64(tick - 170) / 190.0
    if side.last() is some(front) { expect front.is_near(min(nose, 1000.0), 16.0) }
    if side.first() is some(back) { expect back.is_near(max(nose - 170.0, 0.0), 16.0) }
    pass_ticks(6)
  }
}

// Children differ in height, so this looks at several heights.
fn shows_shirt(picture: Picture, color: Str, feet: Point) -> Bool {
  [52.0, 58.0, 64.0, 70.0].any(height => picture.shows(color, in_cm(feet) - Vector(0.0, height)))
}

fn are_drawn_in_place(picture: Picture, game: Game) -> Bool {
  shows_shirt(picture, player_shirt, game.player.position)
    and game.defenders.all(defender => shows_shirt(picture, defender_shirt, defender.position))
}

// The colors all over a child, from the feet to the hair.
fn pose(picture: Picture, position: Point) -> List<TestColor> {
  List.filled_by(9 * 16, spot => {
    picture.color_at(in_cm(position) + Vector(F64(spot % 9 - 4) * 10.0, F64(spot / 9 - 13) * 10.0))
  })
}

test "through a pause the children are drawn where they froze, in one pose, and then run on" {
  set_time_limit(120s)
  (frozen, _) = record_demo(market_row, ticks: 170)
  children = frozen.defenders.map(defender => defender.position) + [frozen.player.position]
  picture = start(market_row.name, "Show me how")
  pass_ticks(174)
  var poses = List<List<List<TestColor>>>()
  for tick in 174..360 by 6 {
    expect are_drawn_in_place(picture, frozen)

    // By these ticks the ball has rolled past them all, and the street hasn't begun to thaw.
    if tick is 240 | 246 | 282 | 324 { poses.push(children.map(child => pose(picture, child))) }
    pass_ticks(6)
  }

  expect poses.size == 4 and poses.all(later => later == poses[0])
  pass_ticks(30)
  expect not are_drawn_in_place(picture, frozen)
  expect are_drawn_in_place(picture, record_demo(market_row, ticks: 390).0)
}
