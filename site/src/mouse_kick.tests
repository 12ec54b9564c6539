// Where a kick that's held with the mouse goes. Pudding Lane is played at 1280 by 720.
import test_tabs { BrowserTab, wait }
import ./playing { Picture, canvas, open_sized }
import ./rules/fixtures { record }
import ./rules/foresight { next_strike }
import ./rules/game { Game }
import ./rules/player { Intent, jog_speed }
import ./rules/point { Point }
import ./rules/streets { streets }
import ./vector { Vector, in_cm }

with test_tabs

const jog = Intent.run(Point { x: jog_speed })
const stand = Intent.run(Point {})

// Until the play nears the middle, the view is still, and begins 70 cm before the street does.
fn picture_near_kickoff(tab: BrowserTab) -> Picture {
  picture = Picture.in_play(tab)
  Picture { ..picture, middle: Vector(1720.0 * picture.scale, picture.middle.y) }
}

fn point_at(picture: Picture, place: Vector) {
  pixel = picture.pixel_at(place)
  picture.tab.point_at(canvas(), pixel.x, pixel.y)
}

// A key that's named repeats 30 times a second.
fn wait_repeating(tab: BrowserTab, key: Str?, time: Duration) {
  for _ in 0..time.ms() / 100 {
    if key is some(held) {
      for _ in 0..3 { tab.key_repeat(held) }
    }

    wait(100ms)
  }
}

// Plays a kick natively, and then the next move, for a second in all.
fn kicked(take game: Game, velocity: Vector, next: Intent) -> Game {
  var intent = Intent.kick(velocity.rounded())
  for _ in 0..60 {
    if game.advance(intent).is_touch { intent = next }
  }

  game
}

// The ball is white for 15 cm around its middle, which is under 3° once it has rolled for a second.
fn expect_shown(picture: Picture, game: Game) {
  (ball, cap) = (in_cm(game.ball.position), in_cm(game.player.position) - Vector(0.0, 66.0))
  expect picture.shows("#ffffff", ball)
  is_cap_behind_ball = (cap - ball).length() < 18.0
  expect is_cap_behind_ball or picture.shows("#e2402f", cap)
}

// Held for half a second, a kick has this speed, and time has slowed to 9 ticks.
const half_second_speed = 11_833.0

test "with D held, a mouse kick goes toward the mouse, and then D steers" {
  set_time_limit(120s)
  repeating = each<Text?>("d", none)
  (aimed, _) = record(streets[0].layout, [(60, stand), (42, jog), (9, :line_up)])
  from = in_cm(next_strike(aimed)?.position else panic("no foot would meet the ball"))
  tab = open_sized(1280, 720)
  tab.press("enter")
  wait(1s)
  picture = picture_near_kickoff(tab)
  tab.key_down("d")
  wait_repeating(tab, repeating, 700ms)

  // This is 100 px to the right of the ball, and at y = 80 in the window.
  rise = picture.pixel_at(from).y + tab.bounding_box(canvas()).y - 80.0
  mouse = from + Vector(100.0, -rise) / picture.scale
  point_at(picture, mouse)
  tab.pointer_down()
  wait_repeating(tab, repeating, 500ms)
  tab.pointer_up()
  wait_repeating(tab, repeating, 1s)
  expect_shown(picture, kicked(aimed, (mouse - from).with_length(half_second_speed), jog))
}
