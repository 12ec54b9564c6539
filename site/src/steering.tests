import test_tabs { BrowserTab, css, wait }
import ./helpers/colors
import ./helpers/picture { Picture }
import ./helpers/steps { canvas, hold, open_game, open_on_phone, open_wide, sign, touches, verdict }
import ./rules/ball { Ball }
import ./rules/fixtures { record, stand }
import ./rules/foresight { whole_roll }
import ./rules/point { Point }
import ./rules/streets { streets }
import ./vector { in_cm }

with test_tabs

test "each arrow and letter jogs its own way, until it's let go" {
  set_time_limit(120s)
  tab = open_wide()
  picture = Picture.in_play(tab)
  for (keys, velocity) in [
    (["left", "a"], Point { x: -jog_speed }), (["right", "d"], Point { x: jog_speed }),
    (["up", "w"], Point { y: -jog_speed }), (["down", "s"], Point { y: jog_speed }),
  ] {
    (native, _) = record(streets[0].layout, [(36, :run(velocity)), (84, stand)])
    for key in keys {
      hold(tab, key, 600ms)
      wait(1400ms)
      expect picture.shows_ball(native) and picture.shows_player(native)
      tab.press("r")
    }
  }
}

test "opposite keys kick off, and cancel out until one is let go" {
  tab = open_game()
  tab.key_down("right")
  tab.key_down("left")
  wait(1s)
  expect sign(tab) == "Handcart in 2.4 s" and touches(tab) == "0 touches"
  tab.key_up("left")
  wait(1s)
  expect touches(tab) == "3 touches"
}

fn slide_up(tab: BrowserTab, pixels: F64) {
  tab.finger_down(canvas(), 120.0, 300.0)
  tab.finger_move(canvas(), 120.0, 300.0 - pixels)
}

test "a finger that has hardly slid doesn't steer" {
  tab = open_on_phone(390, 800)
  slide_up(tab, 5.0)
  wait(1s)
  expect sign(tab) == "Handcart in 2.4 s" and touches(tab) == "0 touches"
}

test "a finger jogs at 43 pixels, and sprints at 70 or more" {
  set_time_limit(120s)
  (pixels, count) = each((43.0, 15), (70.0, 6), (200.0, 6))
  tab = open_on_phone(390, 800)
  slide_up(tab, pixels)
  expect verdict(tab) == "Goal, in {count} touches!"
}

// X keeps the child and the view still, so only the finger's chalk makes a pixel lighter.
test "while a finger is down, it has a ring around where it landed and a disc under its tip" {
  set_time_limit(120s)
  tab = open_on_phone(390, 800)
  tab.tap("Kick off")
  tab.key_down("x")
  wait(2500ms)
  (landing, tip) = (Vector(120.0, 300.0), Vector(120.0, 100.0))
  ways = [Vector(1.0, 0.0), Vector(0.0, 1.0), Vector(-1.0, 0.0), Vector(0.0, -1.0)]
  chalked = ways.flat_map(way => [landing + way * 70.0, tip + way * 15.0])
  bare = ways.flat_map(way => [landing + way * 66.0, landing + way * 74.0, tip + way * 25.0])
  before = (chalked + bare).map(pixel => (pixel, tab.color_at(canvas(), pixel.x, pixel.y)))
  slide_up(tab, 200.0)
  for is_down in [true, false] {
    if not is_down { tab.finger_up() }
    wait(100ms)
    for (pixel, color) in before {
      is_lighter = tab.color_at(canvas(), pixel.x, pixel.y).b > color.b + 20
      expect is_lighter == (is_down and chalked.has(pixel))
    }
  }
}

// Held for 0.6 s, a kick has 65% of the top speed. This one goes 12 along for 5 across, off a curb.
test "the mouse aims and weights a kick, and the ball follows the line that's drawn" {
  set_time_limit(120s)
  tab = open_wide()
  tab.click("Kick off")
  wait(1500ms)
  picture = Picture.in_play(tab)
  pixel = picture.pixel_at(Vector(260.0 + 1680.0, 500.0 + 700.0))
  tab.point_at(canvas(), pixel.x, pixel.y)
  tab.pointer_down()
  wait(600ms)
  kicked = Ball { position: Point.from_cm(260, 500), velocity: Point { x: 12_000, y: 5000 } }
  line = whole_roll(kicked, streets[0].layout.blocks).map(in_cm)
  end = line[line.size - 1]

  // The line ends in a ring of 20 cm. A mouse points to a pixel, which is 2 cm, so that may be out.
  for side in [Vector(0.0, -1.0), Vector(0.0, 1.0), Vector(1.0, 0.0)] {
    expect [16.0, 18.0, 20.0, 22.0, 24.0].any(
      radius => picture.shows(colors.aiming_line, end + side * radius)
    )
  }

  tab.pointer_up()
  wait(2s)
  expect touches(tab) == "1 touch"
  expect line[100..].any(place => picture.shows(colors.ball, place))
}

test "after a key has steered, kicking off with the mouse lets the mouse lead again" {
  tab = open_game()
  tab.press("right")
  tab.click("Start over")
  tab.click("Kick off")
  tab.point_at(canvas(), 1090.0, 285.0)
  wait(1s)
  expect touches(tab) != "0 touches"
}

// The media queries here are a laptop's, whose main pointer isn't its touch screen.
test "a finger on a laptop's screen has a button to kick with" {
  tab = open_game()
  tab.tap("Kick off")
  expect tab.is_visible(css(".kick"))
}

type Control = keys | mouse | finger

fn kick_off_with(tab: BrowserTab, control: Control) {
  match control {
    :keys => tab.press("enter")
    :mouse => tab.click("Kick off")
    :finger => tab.tap("Kick off")
  }
}

// Kicks off, and steers up the street for a moment.
fn dribble_with(tab: BrowserTab, control: Control) {
  kick_off_with(tab, control)
  match control {
    :keys => { hold(tab, "right", 500ms) }
    :mouse => {
      tab.point_at(canvas(), 400.0, 285.0)
      wait(500ms)
    }
    :finger => {
      tab.finger_down(canvas(), 100.0, 200.0)
      tab.finger_move(canvas(), 140.0, 200.0)
      wait(500ms)
      tab.finger_up()
    }
  }
}

fn kick_with(tab: BrowserTab, control: Control) {
  match control {
    :keys => tab.press("space")
    :mouse => tab.click(canvas())
    :finger => tab.tap(css(".kick"))
  }
}

test "each control dribbles and kicks, whichever was used for the last attempt" {
  set_time_limit(120s)
  (earlier, control) = (each(Control.all), each(Control.all))
  tab = open_game()
  dribble_with(tab, earlier)
  tab.press("r")
  dribble_with(tab, control)
  expect touches(tab) != "0 touches"

  // After starting over, the child waits to be steered, so the only touch is the kick.
  tab.press("r")
  kick_off_with(tab, control)
  wait(500ms)
  expect touches(tab) == "0 touches"
  kick_with(tab, control)
  wait(300ms)
  expect touches(tab) == "1 touch"
}
