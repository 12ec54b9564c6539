// Stopping the ball, on the page. Each place is worked out by playing the same moves natively.
import test_tabs { BrowserTab, css, wait }
import ./helpers/colors
import ./helpers/picture { Picture }
import ./helpers/steps {
  canvas, choose_street, heading, hold, hold_replay_at, last_moment, open_game, open_on_phone,
  open_wide, play_on_from, sign, slider, start_demo, story_lines, touches, verdict,
}
import ./rules/ball { top_ball_speed }
import ./rules/fixtures { jog, record, sprint, stand }
import ./rules/game { Game }
import ./rules/player { Intent }
import ./rules/point { Point }
import ./rules/streets { streets }
import ./rules/units { cm }
import ./vector { Vector }

with test_tabs

// Aiming for 1.2 s takes 22 ticks of play, and the ball is struck within the next tenth of a
// second.
const hardest_kick: List<(Int, Intent)> = [
  (22, :line_up),
  (4, :kick(Point { x: top_ball_speed })),
  (2, stand),
]

fn pudding_lane(moves: [(Int, Intent)]) -> Game { record(streets[0].layout, moves).0 }

test "holding X stops a dribble promptly, and letting go carries it on" {
  set_time_limit(120s)
  (dribbled, stopped) = (pudding_lane([(60, jog)]), pudding_lane([(60, jog), (30, :stop)]))
  expect stopped.ball.position.is_within(130 * cm, dribbled.ball.position)
  tab = open_wide()
  picture = Picture.in_play(tab)
  tab.key_down("right")
  wait(1s)
  expect touches(tab) == "3 touches"
  tab.key_down("x")
  for time_left in ["1.9", "1.4"] {
    wait(500ms)
    expect touches(tab) == "4 touches" and picture.shows_ball(stopped)
    expect sign(tab) == "Handcart in {time_left} s"
    tab.key_repeat("x")
  }

  tab.key_up("x")
  wait(1s)
  expect picture.shows_ball(pudding_lane([(60, jog), (60, :stop), (60, jog)]))
  expect not picture.shows_ball(stopped)
}

test "a tap runs down a ball that a sprint left, and then the steering is back at once" {
  set_time_limit(120s)
  (left, stopped) = (pudding_lane([(60, sprint)]), pudding_lane([(60, sprint), (66, :stop)]))
  expect 400 * cm < stopped.ball.position.x - left.ball.position.x < 600 * cm
  tab = open_wide()
  picture = Picture.in_play(tab)
  tab.key_down("shift")
  hold(tab, "right", 1s)
  tab.key_up("shift")
  expect touches(tab) == "2 touches"
  tab.press("x")
  wait(900ms)
  expect touches(tab) == "2 touches"
  wait(200ms)
  expect touches(tab) == "3 touches"
  wait(400ms)
  expect touches(tab) == "3 touches" and picture.shows_ball(stopped)
  hold(tab, "left", 500ms)
  expect touches(tab) != "3 touches"
}

// A number is slate on a disc of chalk, which is 28 cm from its middle to its edge.
fn shows_number(diagram: Picture, center: Point) -> Bool {
  diagram.shows_around(colors.chalk, center, 23.0)
    and [0.0, 3.0, 6.0, 9.0].any(radius => diagram.shows_around(colors.slate, center, radius))
}

test "Otto takes a stopped ball, and the diagram numbers the stop at that spot" {
  set_time_limit(120s)
  (ended, native) = record(streets[2].layout, [(60, jog), (600, :stop)])
  spots = native.marks.map(mark => native.ball_at(mark.tick))
  expect spots.size == 4 and spots[3] == ended.ball.position
  tab = open_wide()
  choose_street(tab, "Curbstone Way")
  tab.key_down("right")
  wait(1s)
  tab.key_down("x")
  expect verdict(tab).starts_with("Otto got there")
  tab.click("See what happened")
  wait(2s)
  expect tab.value(slider) == "254" and story_lines(tab) == ["4 touches"]
  (diagram, pin) = (Picture.above_panel(tab), spots[3].plus(Point.from_cm(0, 68)))
  expect (spots[..3] + [pin]).all(spot => shows_number(diagram, spot))
  expect diagram.shows_ball(ended)
  hold_replay_at(tab, 73)
  expect not shows_number(diagram, pin)
}

test "a stop is one of a goal's touches, and the next touch doesn't hide its number" {
  set_time_limit(120s)
  (_, native) = record(streets[0].layout, [(60, jog), (60, :stop), (1500, jog)])
  tab = open_wide()
  tab.key_down("right")
  wait(1s)
  hold(tab, "x", 1s)
  expect verdict(tab) == "Goal, in 18 touches!" and native.touches() == 18
  hold_replay_at(tab, native.last_tick())
  wait(2s)
  expect shows_number(Picture.above_panel(tab), native.ball_at(74).plus(Point.from_cm(0, 68)))
}

test "a ball that's at rest needs no stop, and the steering is ignored while X is held" {
  set_time_limit(120s)
  tab = open_wide()
  picture = Picture.in_play(tab)
  tab.click("Kick off")
  tab.key_down("x")
  if each(true, false) { tab.key_down("right") }
  wait(1s)
  expect touches(tab) == "0 touches" and picture.shows_ball(pudding_lane([]))
}

test "the child chases a hard kick for two seconds, and gives up" {
  set_time_limit(120s)
  tab = open_wide()
  picture = Picture.in_play(tab)
  tab.click("Kick off")
  hold(tab, "space", 1200ms)
  wait(100ms)
  expect touches(tab) == "1 touch"
  tab.press("x")
  given_up = pudding_lane(hardest_kick + [(120, Intent.stop), (30, stand)])
  expect given_up.player.velocity.is_zero() and given_up.player.position.x > 1200 * cm
  for time in [2500ms, 300ms] {
    wait(time)
    expect touches(tab) == "1 touch" and picture.shows_player(given_up)
  }
}

test "of a stop and a kick, the later one wins, though the other is still held" {
  set_time_limit(120s)
  stopped = pudding_lane([(30, jog), (30, :stop)])
  tab = open_wide()
  picture = Picture.in_play(tab)
  hold(tab, "right", 500ms)
  tab.key_down("space")
  expect tab.attribute(css(".kick"), "aria-pressed") == "true"
  tab.key_down("x")
  expect tab.attribute(css(".kick"), "aria-pressed") == "false"
  tab.key_repeat("space")
  wait(500ms)
  tab.key_up("space")
  wait(500ms)
  expect touches(tab) == "3 touches" and picture.shows_ball(stopped)
  expect sign(tab) == "Handcart in 1.9 s"

  // The softest of kicks would be caught within a second, if X still counted.
  tab.key_down("space")
  wait(100ms)
  tab.key_repeat("x")
  tab.key_up("space")
  wait(300ms)
  tab.key_repeat("x")
  wait(1400ms)
  expect touches(tab) == "4 touches" and not picture.shows_ball(stopped)
}

test "X drops a kick that's waiting for a foot, and a kick drops a tap of X" {
  set_time_limit(120s)
  (first, last) = each(("space", "x"), ("x", "space"))
  tab = open_wide()
  picture = Picture.in_play(tab)
  hold(tab, "right", 1s)
  tab.press(first)
  tab.press(last)
  wait(1s)
  expect touches(tab) == "4 touches"
  expect picture.shows_ball(pudding_lane([(60, jog), (60, :stop)])) == (last == "x")
}

// The places up the middle of the street, in centimeters, where the ball's white shows.
fn ball_places(tab: BrowserTab) -> List<F64> {
  picture = Picture.in_play(tab)
  List
    .filled_by(50, i => 300.0 + 10.0 * F64(i))
    .filter(x => picture.shows(colors.ball, Vector(x, 500.0)))
}

test "the right button stops a ball that the mouse is dribbling" {
  set_time_limit(120s)
  tab = open_wide()
  tab.click("Kick off")
  wait(1s)  // The view settles, so that the mouse leads straight up the middle.
  pixel = Picture.in_play(tab).pixel_at(Vector(700.0, 500.0))
  tab.point_at(canvas(), pixel.x, pixel.y)
  wait(1s)
  expect touches(tab) == "2 touches"
  tab.right_click(canvas())
  tab.press("up")  // After this the mouse is ignored, so it doesn't lead the child on.
  wait(500ms)
  stopped = ball_places(tab)
  expect touches(tab) == "3 touches" and not stopped.is_empty()
  wait(500ms)
  expect touches(tab) == "3 touches" and ball_places(tab) == stopped
}

test "a click of the right button leaves the keys steering" {
  set_time_limit(120s)
  tab = open_wide()
  picture = Picture.in_play(tab)
  tab.key_down("right")
  wait(1s)
  tab.right_click(canvas())
  wait(1s)
  expect picture.shows_ball(pudding_lane([(60, jog), (15, :stop), (45, jog)]))
}

fn is_stopping(tab: BrowserTab) -> Bool { tab.attribute(css(".stop"), "aria-pressed") == "true" }

// A slide of 43 pixels is a jog.
test "on a phone Stop holds the ball while another finger steers, until it's lifted" {
  set_time_limit(120s)
  (width, height, slid) = each((390, 800, Vector(100.0, 37.0)), (800, 360, Vector(143.0, 80.0)))
  tab = open_on_phone()
  tab.resize(width, height)
  wait(200ms)
  tab.finger_down(canvas(), 100.0, 80.0)
  tab.finger_move(canvas(), slid.x, slid.y)
  wait(1s)
  expect touches(tab) == "3 touches" and not is_stopping(tab)
  tab.finger_down(css(".stop"), 30.0, 30.0, finger: 2)
  for _ in 0..2 {
    wait(500ms)
    expect touches(tab) == "4 touches" and is_stopping(tab)
  }

  tab.finger_up(finger: 2)
  wait(400ms)
  (_, native) = record(streets[0].layout, [(60, jog), (60, :stop), (24, jog)])
  expect native.touches() > 4 and touches(tab) == "{native.touches()} touches"
  expect not is_stopping(tab)
}

test "Stop shows just when Kick does, and is let go even if it's been hidden or interrupted" {
  set_time_limit(120s)
  tab = open_game()
  tab.click("Kick off")
  expect not tab.is_visible("Stop") and not tab.is_visible("Kick")
  tab.tap(canvas())
  tab.finger_down(css(".stop"), 30.0, 30.0)
  expect tab.is_visible("Stop") and tab.is_visible("Kick") and is_stopping(tab)
  tab.key_down("right")
  wait(500ms)
  expect not tab.is_visible("Stop") and touches(tab) == "0 touches"
  if each(true, false) { tab.finger_up() } else { tab.cancel_touch() }
  wait(500ms)
  expect touches(tab) != "0 touches"
}

test "the help tells of Stop, for keys and for touch" {
  expect open_game().has_text(css(".controls.for-keys"), "X or a right-click stops the ball dead")
  expect open_on_phone().has_text(css(".controls.for-touch"), "Tap Stop to stop the ball dead.")
}

test "X does nothing in a demo" {
  set_time_limit(120s)
  tab = open_game()
  start_demo(tab, "High Street")
  hold(tab, "x", 2s)
  expect verdict(tab) == "Like that, in 5 touches!" and last_moment(tab) == 412
}

test "a break drops a stop, and X does nothing on a break or before the kickoff" {
  set_time_limit(120s)
  keys = each(["x", "escape"], ["escape", "x"])
  tab = open_game()
  tab.key_down("x")
  expect heading(tab) == "Pudding Lane"
  hold(tab, "right", 1s)
  tab.key_up("x")
  for key in keys { tab.key_down(key) }
  expect heading(tab) == "Taking a break"
  tab.click("Carry on")
  tab.key_repeat("x")
  wait(1s)
  expect touches(tab) == "3 touches"
}

test "a kick that's been let go outlasts a break, and a tap of X doesn't" {
  (key, count) = each(("space", "4 touches"), ("x", "3 touches"))
  tab = open_game()
  hold(tab, "right", 1s)
  tab.press(key)
  expect touches(tab) == "3 touches"
  tab.press("escape")
  tab.click("Carry on")
  wait(1s)
  expect touches(tab) == count
}

test "a stop that's still held doesn't outlast its attempt" {
  set_time_limit(120s)
  tab = open_game()
  hold(tab, "right", 1s)
  tab.key_down("x")
  tab.press("r")
  hold(tab, "right", 1s)
  expect touches(tab) == "3 touches"
}

// The stop was at tick 74, and X is still down from it.
test "playing on from just before a stop doesn't stop the ball again" {
  set_time_limit(120s)
  tab = open_game()
  choose_street(tab, "Curbstone Way")
  hold(tab, "right", 1s)
  tab.key_down("x")
  expect verdict(tab).starts_with("Otto got there")
  tab.click("See what happened")
  play_on_from(tab, 70)
  tab.click("Carry on")
  wait(500ms)
  expect touches(tab) == "3 touches"
}

// The cart is in the street for ticks 200 to 390, and the ball is still rolling after that.
test "a tap during a pause waits for the cart to go" {
  set_time_limit(120s)
  kicked = [(162, stand)] + hardest_kick
  tab = open_wide()
  picture = Picture.in_play(tab)
  tab.click("Kick off")
  wait(2700ms)
  hold(tab, "space", 1200ms)
  wait(500ms)
  tab.press("x")
  wait(2900ms)
  expect sign(tab) == "Hold on! 0.1 s"
    and picture.shows_player(pudding_lane(kicked + [(24, stand)]))
  wait(600ms)
  chasing = pudding_lane(kicked + [(24, stand), (210, Intent.stop)])
  expect chasing.player.position.x > 400 * cm and picture.shows_player(chasing)
}
