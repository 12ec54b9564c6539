// A press that was meant for the ball, and lands where the result's panel has just appeared.
import test_tabs { BoundingBox, BrowserTab, css, wait }
import ./playing { canvas, heading, open_on_phone, open_sized, sign, slider, verdict }
import ./vector { Vector }

with test_tabs

const sprint_goal = "Goal, in 6 touches!"

fn middle(box: BoundingBox) -> Vector { Vector(box.x + box.width / 2.0, box.y + box.height / 2.0) }

// These two press whatever is at a point of the window.
fn put_finger(tab: BrowserTab, point: Vector) { tab.finger_down(css("main"), point.x, point.y) }

fn put_mouse(tab: BrowserTab, point: Vector) {
  tab.point_at(css("main"), point.x, point.y)
  tab.pointer_down()
}

// Kicks off, and leaves a finger sprinting up the street.
fn drag_to_sprint(tab: BrowserTab) {
  screen = tab.bounding_box(canvas())
  tip = if screen.height > screen.width { Vector(100.0, 10.0) } else { Vector(180.0, 90.0) }
  tab.finger_down(canvas(), 100.0, 90.0)
  tab.finger_move(canvas(), tip.x, tip.y)
}

test "a late tap where Kick or Stop was leaves the goal to be replayed" {
  set_time_limit(120s)
  (width, height, button, below_middle) = each(
    (390, 800, "Kick", 0.0),
    (390, 800, "Stop", 0.0),
    (360, 640, "Kick", 0.0),
    (800, 360, "Kick", 40.0),
  )
  tab = open_on_phone(width, height)
  drag_to_sprint(tab)
  place = middle(tab.bounding_box(button)) + Vector(0.0, below_middle)
  expect verdict(tab) == sprint_goal
  tab.finger_up()
  wait(200ms)
  put_finger(tab, place)
  tab.finger_up()
  wait(7s)
  expect heading(tab) == sprint_goal and tab.is_visible("1 goal")
  expect tab.value(slider) == "576" and tab.attribute(slider, "max") == "576"
}

test "a late finger does nothing when it's lifted afterward, and a fresh tap does" {
  set_time_limit(120s)
  tab = open_on_phone(390, 800)
  drag_to_sprint(tab)
  expect verdict(tab) == sprint_goal
  tab.finger_up()
  wait(300ms)
  put_finger(tab, middle(tab.bounding_box("Play on from here")))
  wait(500ms)
  tab.finger_up()
  wait(1500ms)
  expect heading(tab) == sprint_goal and tab.value(slider) == "120"
  tab.tap("Play on from here")
  expect heading(tab) == "Ready to play on"
}

fn lose_to_mabel() -> BrowserTab {
  tab = open_sized(1280, 720)
  tab.click("Market Row, 0 stars")
  tab.key_down("right")
  expect verdict(tab).starts_with("Mabel got there")
  tab.key_up("right")
  tab
}

test "a late click doesn't press Try again, and one a second later does" {
  set_time_limit(120s)
  tab = lose_to_mabel()
  place = middle(tab.bounding_box("Try again"))
  wait(200ms)
  put_mouse(tab, place)
  tab.pointer_up()
  expect heading(tab).starts_with("Mabel got there") and tab.is_visible("See what happened")
  wait(1s)
  put_mouse(tab, place)
  tab.pointer_up()
  expect sign(tab).starts_with("Handcart in")
}

test "the keys and the header work as soon as an attempt has ended" {
  set_time_limit(120s)
  control = each("r", "enter", "Start over")
  tab = lose_to_mabel()
  if control == "Start over" { tab.click(control) } else { tab.press(control) }
  expect heading(tab) == if control == "enter" { "" } else { "Market Row" }
}
