import test_tabs { BrowserTab, css, wait }
import ./helpers/colors
import ./helpers/picture { Picture }
import ./helpers/steps {
  canvas, heading, hold, hold_replay_at, last_moment, lead_wide, open_game, open_wide, sign, slider,
  stand_still_in, story_lines, verdict,
}
import ./rules/point { Point }

with test_tabs

test "a tackle's diagram opens at its ending, which stays marked, with the defender at the ball" {
  set_time_limit(120s)
  tab = open_wide()
  expect stand_still_in(tab, "Curbstone Way") == "Otto got there 0.2 s before the cart"
  expect tab.is_focused("Try again") and not tab.is_visible(slider)
  tab.click("See what happened")
  wait(2s)
  expect heading(tab) == "Otto got there 0.2 s before the cart" and tab.is_focused("Try again")
  expect tab.value(slider) == "393" and last_moment(tab) == 393
  expect story_lines(tab) == [] and tab.texts(css(".key li")).last() == "Tackle"

  // Otto has come down the middle, and reaches the ball from 42 cm.
  (ball, otto) = (Point.from_cm(260, 500), Point.from_cm(302, 500))
  diagram = Picture.above_panel(tab)
  expect diagram.shows_around(colors.defender_counter, otto, 22.0)
    and diagram.shows_around(colors.miss, ball, 80.0)
  hold_replay_at(tab, 100)
  expect not diagram.shows_around(colors.defender_counter, otto, 22.0)
    and diagram.shows_around(colors.miss, ball, 80.0)

  tab.click(canvas())
  tab.click("Replay")
  wait(1s)
  expect tab.value(slider) == "120"
  tab.click("Try again")
  expect sign(tab) == "Handcart in 6.7 s"
}

test "a tackle after a cart says so, and its diagram has that pause" {
  set_time_limit(120s)
  tab = open_game()
  expect stand_still_in(tab, "Knocker Street") == "Mabel got there 0.5 s after the cart left"
  tab.click("See what happened")
  expect story_lines(tab) == ["pause: 0.0 m"]
}

test "a wide ball is told where the goal is, in place of the street's tip" {
  set_time_limit(120s)
  tab = open_game()
  tab.key_down("right")
  wait(7s)
  hold(tab, "down", 1200ms)
  expect verdict(tab) == "Wide!"
  expect tab.texts(css(".panel p"))
    == ["The whole ball has to cross between the two yellow crates."]
}

test "a wide ball has a diagram too" {
  set_time_limit(120s)
  tab = open_game()
  expect lead_wide(tab) == "Wide!"
  tab.click("See what happened")
  wait(2s)
  expect heading(tab) == "Wide!" and tab.texts(css(".key li")).last() == "Wide"

  // Somewhere beyond the right-hand crate, the line is crossed inside a ring.
  diagram = Picture.above_panel(tab)
  expect List
    .filled_by(30, row => Point.from_cm(3020, 700 + 10 * row))
    .any(place => { diagram.shows_around(colors.miss, place, 80.0) })
}
