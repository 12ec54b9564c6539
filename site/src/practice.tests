import test_tabs { BrowserTab, css, wait }
import ./helpers/colors
import ./helpers/picture { Picture }
import ./helpers/steps {
  canvas, heading, hold_replay_at, last_moment, open_game, open_on_phone, open_wide, play_on_from,
  sign, slider, sprint_to_goal, stand_still_in, story_lines, touches, verdict, watch_demo,
}
import ./rules/fixtures { record_demo }
import ./rules/streets { streets }
import ./vector { Vector, in_cm }

with test_tabs

fn is_practice(tab: BrowserTab) -> Bool { tab.is_visible("Practice") }

// Carries on, and returns what the signs say at once.
fn carry_on(tab: BrowserTab) -> (Text, Text) {
  tab.click("Carry on")
  expect is_practice(tab)
  (touches(tab), sign(tab))
}

test "playing on inside a demo's pause serves the rest of it, and the goal wins nothing" {
  set_time_limit(120s)
  (then, _) = record_demo(streets[6], ticks: 250)
  tab = open_wide()
  watch_demo(tab, "High Street")
  expect last_moment(tab) == 412 and not is_practice(tab)
  play_on_from(tab, 250)
  wait(2s)
  expect is_practice(tab) and tab.is_visible("5 touches so far. Hold on! 2.2 s")
  expect Picture.above_panel(tab).shows_ball(then)
  expect carry_on(tab) == ("5 touches", "Hold on! 2.2 s")

  // The cart leaves 130 ticks on. The player steers from then, and not the demo.
  tab.key_down("up")
  wait(2100ms)
  expect Picture.in_play(tab).shows_player(then)
  expect verdict(tab) == "Practice goal, in 5 touches!"
  expect last_moment(tab) == 412 and is_practice(tab) and tab.is_focused("Again from there")
  expect story_lines(tab) == ["5 touches", "pause: 16.0 m past 6 frozen"]
  expect tab.is_visible("It would have won three stars.") and tab.count(css(".won")) == 3

  hold_replay_at(tab, 380)
  wait(2s)
  diagram = Picture.above_panel(tab)
  expect diagram.shows(colors.player, in_cm(then.player.position) + Vector(0.0, 38.0))
  expect then.defenders.all(child => diagram.shows(colors.frozen_cross, in_cm(child.position)))
  hold_replay_at(tab, 412)
  expect not diagram.shows(colors.player, in_cm(then.player.position) + Vector(0.0, 38.0))

  expect tab.is_visible("0 goals") and tab.is_visible("High Street, 0 stars")
  expect tab.stored(:local, "tally") is none
  tab.reload()
  expect tab.is_visible("0 goals")
    and tab.is_visible("High Street, 0 stars")
    and not is_practice(tab)
}

test "practice drops what came after, repeats exactly, and can be played on from in turn" {
  set_time_limit(120s)
  tab = open_game()
  watch_demo(tab, "High Street")
  play_on_from(tab, 100)
  var stories = List<List<Text>>()
  for round in 0..2 {
    if round > 0 { tab.click("Again from there") }
    expect carry_on(tab) == ("4 touches", "Handcart in 1.5 s")
    expect verdict(tab) == "Nell got there 1.8 s after the cart left"
    expect is_practice(tab) and tab.is_focused("Again from there")
    tab.click("See what happened")
    expect is_practice(tab) and last_moment(tab) == 484
    stories.push(story_lines(tab))
  }

  expect stories[0] == stories[1]
    and stories[0].filter(line => line.contains("touch")) == ["4 touches"]
  play_on_from(tab, 50)
  expect carry_on(tab) == ("3 touches", "Handcart in 2.4 s")
  _ = verdict(tab)
  tab.click("Again from there")
  expect carry_on(tab) == ("3 touches", "Handcart in 2.4 s")
}

test "at the slider's end the last touch is retried, on a phone too" {
  set_time_limit(120s)
  tab = open_on_phone()
  watch_demo(tab, "High Street")
  hold_replay_at(tab, 411)
  expect tab.is_visible("Play on from here") and not tab.is_visible("Retry the last touch")
  wait(1s)
  hold_replay_at(tab, 412)
  tab.tap("Retry the last touch")
  expect carry_on(tab) == ("4 touches", "Handcart in 1.3 s") and tab.is_visible(css(".kick"))
}

test "with no touch to retry, practice starts at the kickoff, and a press on the street stays in it" {
  set_time_limit(120s)
  tab = open_game()
  _ = stand_still_in(tab, "Curbstone Way")
  tab.click("See what happened")
  tab.click("Retry the last touch")
  expect carry_on(tab) == ("0 touches", "Handcart in 6.7 s")
  expect verdict(tab) == "Otto got there 0.2 s before the cart"
  wait(1s)
  tab.tap(canvas())
  expect heading(tab) == "Ready to play on" and is_practice(tab)
}

test "a goal stays counted once, however often the ball crosses again, and R plays for real" {
  set_time_limit(120s)
  tab = open_game()
  expect sprint_to_goal(tab) == "Goal, in 6 touches!"
  saved = tab.stored(:local, "tally")
  for _ in 0..3 {
    play_on_from(tab, last_moment(tab) - 1)
    _ = carry_on(tab)
    expect verdict(tab) == "Practice goal, in 6 touches!"
    expect tab.is_visible("It would have won two stars.")
    expect tab.is_visible("1 goal") and tab.is_visible("Pudding Lane, 2 stars")
  }

  expect saved is not none and tab.stored(:local, "tally") == saved
  tab.focus(slider)
  tab.press("r")
  expect not is_practice(tab)
  expect sprint_to_goal(tab) == "Goal, in 6 touches!" and tab.is_visible("2 goals")
}

test "practice from the very kickoff counts for nothing, through a break, until it's left" {
  set_time_limit(120s)
  way_out = each("Start over", "Pudding Lane, 0 stars")
  tab = open_game()
  watch_demo(tab, "Pudding Lane")
  play_on_from(tab, 0)
  expect sprint_to_goal(tab) == "Practice goal, in 6 touches!" and tab.is_visible("0 goals")
  tab.click("Again from there")
  _ = carry_on(tab)
  wait(500ms)
  tab.press("escape")
  expect heading(tab) == "Taking a break" and is_practice(tab)
  tab.click(way_out)
  expect heading(tab) == "Pudding Lane" and not is_practice(tab)
  expect sprint_to_goal(tab) == "Goal, in 6 touches!" and tab.is_visible("1 goal")
}

// The demo strikes its last kick at 174, and Space goes down before the diagram is left.
test "no kick is held or waiting after playing on" {
  set_time_limit(120s)
  tab = open_game()
  watch_demo(tab, "High Street")
  tab.key_down("space")
  play_on_from(tab, 168)
  expect carry_on(tab) == ("4 touches", "Handcart in 0.4 s")
  tab.key_up("space")
  wait(1s)
  expect (touches(tab), sign(tab)) == ("4 touches", "Hold on! 2.6 s")
}
