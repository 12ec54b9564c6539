import test_tabs { css, wait }
import ./helpers/colors
import ./helpers/steps {
  canvas, heading, hold, lead_wide, open_game, open_on_phone, sign, start_sprint, touches, verdict,
}

with test_tabs

test "the clock waits for the kickoff, and then counts down to the cart and through its pause" {
  tab = open_game()
  wait(1s)
  expect heading(tab) == "Pudding Lane"
  tab.click("Kick off")
  expect sign(tab) == "Handcart in 3.4 s"
  wait(3s)
  expect sign(tab) == "Handcart in 0.4 s"
  wait(1s)
  expect sign(tab) == "Hold on! 2.5 s"
}

test "an arrow key kicks off and dribbles to a goal, with no touches during the pause" {
  set_time_limit(120s)
  tab = open_game()
  tab.key_down("right")
  wait(3500ms)
  before = touches(tab)
  wait(2900ms)
  expect touches(tab) == before and before != "0 touches"
  expect verdict(tab) == "Goal, in 15 touches!"
}

test "the mouse leads the child, and a ball past the crates is wide" {
  set_time_limit(120s)
  tab = open_game()
  expect lead_wide(tab) == "Wide!"
}

test "standing still loses the ball, and trying again starts afresh" {
  set_time_limit(120s)
  tab = open_game()
  tab.click("Kick off")
  expect verdict(tab) == "Dot got there 2.3 s after the cart left"
  tab.press("enter")
  expect sign(tab) == "Handcart in 3.4 s"
}

test "a break stops the clock, and R starts over" {
  tab = open_game()
  tab.click("Kick off")
  wait(1s)
  tab.press("escape")
  wait(2s)
  tab.click("Carry on")
  expect sign(tab) == "Handcart in 2.4 s"
  tab.press("r")
  expect heading(tab) == "Pudding Lane"
}

test "Escape only ever begins a break, and it takes a fresh press of a direction to end one" {
  tab = open_game()
  tab.press("escape")
  expect heading(tab) == "Pudding Lane"
  tab.key_down("right")
  wait(1s)
  tab.press("escape")
  tab.press("escape")
  for _ in 0..3 {
    expect heading(tab) == "Taking a break"
    tab.key_repeat("right")
    wait(100ms)
  }

  tab.key_up("right")
  expect heading(tab) == "Taking a break"
  tab.key_down("right")
  expect sign(tab) == "Handcart in 2.4 s" and touches(tab) == "3 touches"
}

test "a key that's pressed with Ctrl, Alt or Meta is left to the browser" {
  tab = open_game()
  tab.key_down("right")
  wait(1s)
  tab.press(each("ctrl+x", "alt+x", "meta+x", "alt+r"))
  wait(2s)
  expect sign(tab) == "Handcart in 0.4 s" and touches(tab) == "6 touches"
}

test "Escape takes a break in the middle of a sprint" {
  tab = open_game()
  start_sprint(tab)
  wait(500ms)
  tab.press("escape")
  expect heading(tab) == "Taking a break"
}

test "each shortcut works whichever keys are being held to play" {
  set_time_limit(120s)
  held = each<List<Text>>(["right"], ["space"], ["shift", "d"], ["shift", "up", "space"])
  tab = open_game()
  for key in held { tab.key_down(key) }
  for (shortcut, title) in [("r", "Pudding Lane"), ("escape", "Taking a break")] {
    tab.click("Start over")
    tab.click("Kick off")
    wait(200ms)
    tab.press(shortcut)
    expect heading(tab) == title
  }
}

test "leaving the tab takes a break, and lets go of the keys" {
  tab = open_game()
  tab.key_down("right")
  tab.hide()
  tab.show()
  tab.click("Carry on")
  wait(1s)
  expect touches(tab) == "0 touches"
}

test "on a phone the page fits, and sliding a finger up dribbles up the street" {
  set_time_limit(120s)
  tab = open_on_phone()
  expect not tab.overflows_horizontally(css("html"))
  tab.finger_down(canvas(), 100.0, 200.0)
  tab.finger_move(canvas(), 100.0, 120.0)
  expect verdict(tab) == "Goal, in 6 touches!"
}

test "holding a kick slows time and leaves the ball alone, and letting go kicks once" {
  tab = open_game()
  tab.click("Kick off")
  tab.key_down("space")
  wait(2s)
  expect sign(tab) == "Handcart in 2.8 s" and touches(tab) == "0 touches"
  tab.key_up("space")
  wait(2s)
  expect sign(tab) == "Handcart in 0.8 s" and touches(tab) == "1 touch"
}

test "a kick is aimed in real time during a pause, and waits for the cart to go" {
  set_time_limit(120s)
  tab = open_game()
  tab.click("Kick off")
  wait(3500ms)
  tab.key_down("space")
  wait(1s)
  expect sign(tab) == "Hold on! 2.0 s"
  tab.key_up("space")
  wait(1900ms)
  expect touches(tab) == "0 touches"
  wait(500ms)
  expect touches(tab) == "1 touch"
}

test "holding a kick far from the ball doesn't slow time" {
  tab = open_game()
  tab.click("Kick off")
  hold(tab, "space", 1s)
  wait(1s)
  expect sign(tab) == "Handcart in 2.1 s"
  tab.key_down("space")
  wait(500ms)
  expect sign(tab) == "Handcart in 1.6 s"
}

// There's a frame each second and one as the wait ends, and each counts for just a tenth.
test "when frames stall, the game doesn't jump ahead of the player" {
  tab = open_game()
  tab.set_frame_rate(1)
  wait(2s)
  tab.click("Kick off")
  wait(5s)
  expect sign(tab) == "Handcart in 2.8 s"
}

test "a break drops a kick that's being held" {
  tab = open_game()
  tab.click("Kick off")
  tab.key_down("space")
  tab.press("escape")
  tab.key_repeat("space")
  tab.key_up("space")
  tab.click("Carry on")
  wait(1s)
  expect sign(tab) == "Handcart in 2.4 s" and touches(tab) == "0 touches"
}

test "on a phone the button kicks, unless the touch is interrupted" {
  tab = open_on_phone()
  tab.tap("Kick off")
  tab.finger_down(css(".kick"), 40.0, 40.0)
  tab.cancel_touch()
  wait(500ms)
  expect touches(tab) == "0 touches"
  tab.tap(css(".kick"))
  wait(500ms)
  expect touches(tab) == "1 touch"
}

test "on a phone a tap takes over from a demo" {
  tab = open_on_phone()
  tab.tap("Show me how")
  wait(500ms)
  tab.tap("Let me try")
  expect heading(tab) == "Pudding Lane"
}

test "on a phone a kick is aimed in the way that the help says" {
  set_time_limit(120s)
  tab = open_on_phone()
  expect tab.has_text(css(".controls.for-touch"), "Hold the red button, aim with another finger")
  tab.tap("Kick off")
  tab.finger_down(css(".kick"), 40.0, 40.0)
  tab.finger_down(canvas(), 200.0, 300.0, finger: 2)
  tab.finger_move(canvas(), 130.0, 300.0, finger: 2)
  wait(2400ms)
  tab.finger_up(finger: 2)
  tab.finger_up()
  wait(800ms)
  expect touches(tab) == "1 touch"

  // It has gone straight to the left. The screen is 11.6 m wide, and starts 3.3 m behind the ball.
  row = tab.bounding_box(canvas()).height - 330.0 * 390.0 / 1160.0
  expect List
    .filled_by(40, i => 80.0 + 2.0 * F64(i))
    .any(x => tab.color_at(canvas(), x, row) == colors.ball)
}
