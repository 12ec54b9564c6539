// Where a kick that's held with the mouse goes. Pudding Lane is played at 1280 by 720.
import math { tau }
import random
import test_tabs { BrowserTab, wait }
import ./helpers/picture { Picture, player_shirt_place }
import ./helpers/steps { canvas, hold, open_sized, touches }
import ./rules/fixtures { jog, record, stand }
import ./rules/foresight { next_strike }
import ./rules/game { Game }
import ./rules/player { Intent, jog_speed }
import ./rules/point { Point }
import ./rules/streets { streets }
import ./vector { Vector, in_cm }

with test_tabs

// Until the play nears the middle, the view is still, and begins 70 cm before the street does.
fn picture_near_kickoff(tab: BrowserTab) -> Picture {
  picture = Picture.in_play(tab)
  Picture { ..picture, middle: Vector(1720.0 * picture.scale, picture.middle.y) }
}

fn point_at(picture: Picture, place: Vector) {
  pixel = picture.pixel_at(place)
  picture.tab.point_at(canvas(), pixel.x, pixel.y)
}

// A key that's named repeats 30 times a second.
fn wait_repeating(tab: BrowserTab, key: Str?, time: Duration) {
  for _ in 0..time.ms() / 100 {
    if key is some(held) {
      for _ in 0..3 { tab.key_repeat(held) }
    }

    wait(100ms)
  }
}

// Plays a kick natively, and then the next move, for a second in all.
fn kicked(take game: Game, velocity: Vector, next: Intent) -> Game {
  var intent = Intent.kick(velocity.rounded())
  for _ in 0..60 {
    if game.advance(intent).is_touch { intent = next }
  }

  game
}

// The ball is white for 15 cm around its middle, which is under 3° once it has rolled for a second.
fn expect_shown(picture: Picture, game: Game) {
  expect picture.shows_ball(game)
  is_shirt_behind_ball = (player_shirt_place(game) - in_cm(game.ball.position)).length() < 18.0
  expect is_shirt_behind_ball or picture.shows_player(game)
}

// Held for half a second, a kick has this speed, and time has slowed to 9 ticks.
const half_second_speed = 11_833.0

test "with D held, a mouse kick goes toward the mouse, and then D steers" {
  set_time_limit(120s)
  repeating = each<Text?>("d", none)
  (aimed, _) = record(streets[0].layout, [(60, stand), (42, jog), (9, :line_up)])
  from = in_cm(next_strike(aimed)?.position else panic("no foot would meet the ball"))
  tab = open_sized(1280, 720)
  tab.press("enter")
  wait(1s)
  picture = picture_near_kickoff(tab)
  tab.key_down("d")
  wait_repeating(tab, repeating, 700ms)

  // This is 100 px to the right of the ball, and at y = 80 in the window.
  rise = picture.pixel_at(from).y + tab.bounding_box(canvas()).y - 80.0
  mouse = from + Vector(100.0, -rise) / picture.scale
  point_at(picture, mouse)
  tab.pointer_down()
  wait_repeating(tab, repeating, 500ms)
  tab.pointer_up()
  wait_repeating(tab, repeating, 1s)
  expect_shown(picture, kicked(aimed, (mouse - from).with_length(half_second_speed), jog))
}

const kickoff_spot = Vector(260.0, 500.0)

// Kicks off afresh, and waits for the view to settle.
fn stand_at_kickoff(tab: BrowserTab) -> Picture {
  tab.press("r")
  tab.press("enter")
  wait(1500ms)
  picture_near_kickoff(tab)
}

fn aimed_at_kickoff() -> Game { record(streets[0].layout, [(90, stand), (9, :line_up)]).0 }

// Besides the mouse's button, a direction key is down in each of these.
type Meddling = key_first | key_first_repeating | key_meanwhile | space_first | finger_meanwhile

test "a mouse kick goes toward the mouse whatever else is pressed, and then a held key steers" {
  set_time_limit(120s)
  meddling = each(Meddling.all)
  var rng = random.new(Int(meddling))
  tab = open_sized(1280, 720)
  for quarter, keys in [["d", "right"], ["s", "down"], ["a", "left"], ["w", "up"]] {
    key = keys[rng.below(2)]
    steered = Intent.run((Vector.from_angle(F64(quarter) * tau / 4.0) * F64(jog_speed)).rounded())
    way = Vector.from_angle(rng.float() * tau)
    repeating = if meddling is :key_first_repeating | :space_first { some(key) } else { none }
    picture = stand_at_kickoff(tab)
    point_at(picture, kickoff_spot + way * 250.0)
    if meddling != :key_meanwhile { tab.key_down(key) }
    if meddling == :space_first { tab.key_down("space") }
    tab.pointer_down()
    wait_repeating(tab, repeating, 200ms)
    if meddling == :key_meanwhile { tab.key_down(key) }
    if meddling == :finger_meanwhile { tab.finger_down(canvas(), 900.0, 100.0) }
    wait_repeating(tab, repeating, 300ms)
    tab.pointer_up()
    if meddling == :space_first { tab.key_up("space") }
    if meddling == :finger_meanwhile { tab.finger_up() }
    wait_repeating(tab, repeating, 1s)
    expect_shown(picture, kicked(aimed_at_kickoff(), way * half_second_speed, steered))
    tab.key_up(key)
  }
}

test "after a mouse kick, the mouse leads again if the key was let go meanwhile" {
  set_time_limit(120s)
  tab = open_sized(1280, 720)
  point_at(stand_at_kickoff(tab), Vector(1500.0, 500.0))
  tab.key_down("d")
  tab.pointer_down()
  wait_repeating(tab, each<Text?>("d", none), 100ms)
  tab.key_up("d")
  tab.pointer_up()
  wait(1700ms)
  expect touches(tab) is not "0 touches" | "1 touch"
}

// The mouse is behind the child, and would lead them away from the ball.
test "a key that's held keeps the steering when a mouse kick is dropped" {
  set_time_limit(120s)
  tab = open_sized(1280, 720)
  point_at(stand_at_kickoff(tab), Vector(20.0, 500.0))
  tab.key_down("d")
  tab.pointer_down()
  tab.press("x")
  tab.pointer_up()
  wait(1s)
  expect touches(tab) == "3 touches"
}

test "a kick that's held with Space goes the way of the keys, wherever the mouse is" {
  set_time_limit(120s)
  tab = open_sized(1280, 720)
  picture = stand_at_kickoff(tab)
  point_at(picture, kickoff_spot + Vector(0.0, -250.0))
  tab.key_down("s")
  hold(tab, "space", 500ms)
  tab.key_up("s")
  wait(1s)
  expect_shown(picture, kicked(aimed_at_kickoff(), Vector(0.0, half_second_speed), stand))
}
