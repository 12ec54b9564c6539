import test_tabs { wait }
import ../helpers/colors
import ../helpers/picture { Picture }
import ../helpers/steps { choose_street, open_wide, sign, touches }

with test_tabs

// The first and last places in yellow, looking up the street along this line.
fn yellow_along(picture: Picture, y: F64) -> (F64, F64)? {
  places = List
    .filled_by(560, i => 200.0 + 5.0 * F64(i))
    .filter(x => picture.shows(colors.gold, Vector(x, y)))
  (try places.first(), try places.last())
}

// The middle of the ball, to within a few centimeters.
fn ball_along(picture: Picture, y: F64, near: F64) -> F64 {
  places = List
    .filled_by(80, i => near - 80.0 + 2.0 * F64(i))
    .filter(x => picture.shows(colors.ball, Vector(x, y)))
  expect not places.is_empty()
  (places[0] + places[places.size - 1]) / 2.0
}

// Market Row's first cart is in the street from tick 170 until 360.
test "the ball is at the yellow's start as the cart enters, and at its end as the cart leaves" {
  set_time_limit(120s)
  tab = open_wide()
  choose_street(tab, "Market Row")
  tab.click("Kick off")
  picture = Picture.in_play(tab)
  wait(2100ms)

  // Time slows while it's held, so this takes 14 ticks.
  tab.key_down("space")
  wait(800ms)
  expect sign(tab) == "Handcart in 0.5 s"
  (start, end) = yellow_along(picture, 500.0) else panic("there should be yellow")
  tab.key_up("space")
  wait(500ms)
  expect sign(tab) == "Hold on! 3.2 s" and touches(tab) == "1 touch"
  expect ball_along(picture, 500.0, start).is_near(start, 15.0)
  wait(3100ms)
  tab.set_frame_rate(60)
  wait(67ms)
  expect sign(tab) == "Handcart in 7.0 s"
  expect ball_along(picture, 500.0, end).is_near(end, 15.0) and end - start > 1000.0
}

test "there's no yellow for a kick that would stop before the cart" {
  set_time_limit(120s)
  tab = open_wide()
  choose_street(tab, "Curbstone Way")
  tab.click("Kick off")
  tab.key_down("space")

  // The weight has come round to the lightest again, and the view has settled.
  wait(2400ms)
  picture = Picture.in_play(tab)
  expect yellow_along(picture, 500.0) is none
  expect List
    .filled_by(20, i => 400.0 + 3.0 * F64(i))
    .any(x => picture.shows(colors.aiming_line, Vector(x, 500.0)))
}
