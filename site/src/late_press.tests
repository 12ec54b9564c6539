// A press that was meant for the ball, and lands where the result's panel has just appeared.
import test_tabs { BoundingBox, BrowserTab, css, wait }
import ./helpers/steps {
  canvas, choose_street, fresh_verdict, heading, last_moment, open_game, open_on_phone, open_sized,
  play_on_from, sign, slider, start_sprint,
}
import ./vector { Vector }

with test_tabs

const sprint_goal = "Goal, in 6 touches!"

fn middle(box: BoundingBox) -> Vector { Vector(box.x + box.width / 2.0, box.y + box.height / 2.0) }

// These two press whatever is at a point of the window.
fn put_finger(tab: BrowserTab, point: Vector) { tab.finger_down(css("main"), point.x, point.y) }

fn put_mouse(tab: BrowserTab, point: Vector) {
  tab.point_at(css("main"), point.x, point.y)
  tab.pointer_down()
}

// Kicks off, and leaves a finger sprinting up the street.
fn drag_to_sprint(tab: BrowserTab) {
  screen = tab.bounding_box(canvas())
  tip = if screen.height > screen.width { Vector(100.0, 10.0) } else { Vector(180.0, 90.0) }
  tab.finger_down(canvas(), 100.0, 90.0)
  tab.finger_move(canvas(), tip.x, tip.y)
}

test "a kick that comes just too late for a goal doesn't skip its replay" {
  set_time_limit(120s)
  tab = open_game()
  start_sprint(tab)
  expect fresh_verdict(tab) == sprint_goal
  tab.press("space")
  expect heading(tab) == sprint_goal
}

// In Pudding Lane a sprint scores, and in Curbstone Way it's tackled.
test "a result outlasts a kick or a drag that was meant for play, and later gives way to one" {
  set_time_limit(120s)
  (street, control) = (each("Pudding Lane", "Curbstone Way"), each("space", "mouse", "finger"))
  tab = open_game()
  choose_street(tab, street)
  start_sprint(tab)
  result = fresh_verdict(tab)
  tab.key_up("shift")
  for (delay, is_meant_for_play) in [(300ms, true), (500ms, false)] {
    wait(delay)
    match control {
      "space" => tab.press("space")
      "mouse" => tab.click(canvas())
      else => tab.tap(canvas())
    }

    // A press on a diagram never does anything.
    is_on_diagram = result.starts_with("Goal") and control != "space"
    expect (heading(tab) == result) == (is_meant_for_play or is_on_diagram)
  }
}

test "a late tap where Kick or Stop was leaves the goal to be replayed" {
  set_time_limit(120s)
  (width, height, button, below_middle) = each(
    (390, 800, "Kick", 0.0),
    (390, 800, "Stop", 0.0),
    (360, 640, "Kick", 0.0),
    (800, 360, "Kick", 40.0),
  )
  tab = open_on_phone(width, height)
  drag_to_sprint(tab)
  place = middle(tab.bounding_box(button)) + Vector(0.0, below_middle)
  expect fresh_verdict(tab) == sprint_goal
  tab.finger_up()
  wait(200ms)
  put_finger(tab, place)
  tab.finger_up()
  wait(7s)
  expect heading(tab) == sprint_goal and tab.is_visible("1 goal")
  expect tab.value(slider) == "567" and last_moment(tab) == 567
}

test "a late finger does nothing when it's lifted afterward, and a fresh tap does" {
  set_time_limit(120s)
  tab = open_on_phone(390, 800)
  drag_to_sprint(tab)
  expect fresh_verdict(tab) == sprint_goal
  tab.finger_up()
  wait(300ms)
  put_finger(tab, middle(tab.bounding_box("Play on from here")))
  wait(500ms)
  tab.finger_up()
  wait(1500ms)
  expect heading(tab) == sprint_goal and tab.value(slider) == "120"
  tab.tap("Play on from here")
  expect heading(tab) == "Ready to play on"
}

fn lose_to_mabel() -> BrowserTab {
  tab = open_sized(1280, 720)
  choose_street(tab, "Market Row")
  tab.key_down("right")
  expect fresh_verdict(tab).starts_with("Mabel got there")
  tab.key_up("right")
  tab
}

test "a late click doesn't press Try again, and one a second later does" {
  set_time_limit(120s)
  tab = lose_to_mabel()
  place = middle(tab.bounding_box("Try again"))
  wait(200ms)
  put_mouse(tab, place)
  tab.pointer_up()
  expect heading(tab).starts_with("Mabel got there") and tab.is_visible("See what happened")
  wait(1s)
  put_mouse(tab, place)
  tab.pointer_up()
  expect sign(tab).starts_with("Handcart in")
}

test "the keys and the header work as soon as an attempt has ended" {
  set_time_limit(120s)
  control = each("r", "enter", "Start over")
  tab = lose_to_mabel()
  if control == "Start over" { tab.click(control) } else { tab.press(control) }
  expect heading(tab) == if control == "enter" { "" } else { "Market Row" }
}

// Plays to a result, and then to the same one as practice from its last fifth of a second. After
// that, Enter twice comes to it again.
fn rehearse_ending(tab: BrowserTab, is_goal: Bool) {
  choose_street(tab, if is_goal { "Pudding Lane" } else { "Curbstone Way" })
  drag_to_sprint(tab)
  expect fresh_verdict(tab).starts_with("Goal") == is_goal
  tab.finger_up()
  wait(1s)
  if not is_goal { tab.click("See what happened") }
  play_on_from(tab, last_moment(tab) - 12)
  tab.press("enter")
  _ = fresh_verdict(tab)
}

// All that the page shows, and whether Enter would still go on.
fn aftermath(tab: BrowserTab) -> (Text, Bool) { (tab.screen(), tab.is_focused("Again from there")) }

test "wherever a late press lands, and whenever it's let go, the result is as if it never came" {
  set_time_limit(120s)
  (is_goal, is_finger) = (each(true, false), each(true, false))
  tab = open_on_phone(360, 640)
  rehearse_ending(tab, is_goal)
  wait(800ms)
  undisturbed = aftermath(tab)
  places = tab.bounding_boxes(css("canvas, .panel h2, .panel button, .panel input")).map(middle)

  // A press begins and ends this many tenths of a second after the attempt's end.
  for place in places {
    for (down, up) in [(-1, 7), (0, 0), (5, 7)] {
      tab.press("enter")
      tab.press("enter")
      if down >= 0 { _ = fresh_verdict(tab) }
      wait(100ms * down.abs())
      if is_finger { put_finger(tab, place) } else { put_mouse(tab, place) }
      _ = fresh_verdict(tab)
      wait(100ms * (up - max(down, 0)))
      if is_finger { tab.finger_up() } else { tab.pointer_up() }
      wait(100ms * (8 - up))
      expect aftermath(tab) == undisturbed
    }
  }
}
