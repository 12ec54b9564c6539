import test_tabs { css, wait }
import ./helpers/steps {
  choose_street, heading, open_game, slider, sprint_to_goal, start_demo, start_sprint, story_lines,
  touches, verdict, watch_demo,
}
import ./rules/streets { streets }

with test_tabs

test "a goal counts once, however often it's replayed, and is still there after a reload" {
  set_time_limit(120s)
  tab = open_game()
  expect tab.is_visible("0 goals")
  expect sprint_to_goal(tab) == "Goal, in 6 touches!"
  expect tab.texts(css(".won")) == ["★ Score a goal", "★ Score in 7 touches or fewer"]
  tab.click("Replay")
  wait(7s)
  expect tab.is_visible("1 goal")
  tab.click("Next street")
  expect heading(tab) == "Market Row" and tab.count(css(".won")) == 0

  tab.reload()
  expect tab.is_visible("1 goal") and heading(tab) == "Market Row"
  tab.click("Pudding Lane, 2 stars")
  expect tab.count(css(".won")) == 2
}

test "the page opens at the first street without a goal, or else at the very first" {
  (beaten, opening) = each<(List<Text>, Text)>(
    (["Pudding Lane", "Market Row", "Knocker Street"], "Curbstone Way"),
    (streets.map(street => street.name), "Pudding Lane"),
  )
  stars = beaten.map(name => `"` + name + `": ["goal"]`).join(", ")
  tab = open_game()
  tab.store(:local, "tally", `{"goals": ` + "{beaten.size}" + `, "stars": {` + stars + "}}")
  tab.reload()
  expect heading(tab) == opening and tab.texts(css(".goals")) == ["{beaten.size} goals"]
}

// The sprint wins the star for few touches, and the jog wins the dare.
test "goals in two tabs at once both count, and so do their stars" {
  set_time_limit(120s)
  (first, second) = (open_game(), open_game())
  start_sprint(first)
  second.key_down("right")
  expect verdict(first) == "Goal, in 6 touches!"
  expect verdict(second) == "Goal, in 15 touches!"
  expect [first, second].all(
    tab => tab.is_visible("2 goals") and tab.is_visible("Pudding Lane, 3 stars")
  )
}

test "choosing a street in the middle of play starts afresh, and a lost ball counts for nothing" {
  tab = open_game()
  tab.click("Kick off")
  wait(500ms)
  choose_street(tab, "Curbstone Way")
  expect heading(tab) == "Curbstone Way" and tab.is_focused("Kick off")
  tab.key_down("right")
  expect verdict(tab) == "Otto got there 4.5 s before the cart"
  expect tab.is_visible("0 goals") and tab.is_visible("Curbstone Way, 0 stars")
}

test "a demo ignores the controls and is replayed, but wins nothing for the player" {
  set_time_limit(120s)
  tab = open_game()
  start_demo(tab, "Curbstone Way")
  tab.key_down("left")
  tab.press("space")
  expect verdict(tab) == "Like that, in 4 touches!"
  expect story_lines(tab)[..3] == ["3 touches", "off a curb", "1 touch"]
  tab.click("Let me try")
  expect heading(tab) == "Curbstone Way" and tab.is_visible("0 goals")
  expect tab.count(css(".won")) == 0
}

test "after the last street's demo, the player's own goal starts afresh and counts for that street" {
  set_time_limit(120s)
  tab = open_game()
  watch_demo(tab, "High Street")
  tab.type(slider, "100")
  tab.click("Let me try")
  tab.click("Kick off")
  expect touches(tab) == "0 touches"

  // This has the ball rolling fast as the cart comes.
  wait(600ms)
  tab.key_down("right")
  wait(600ms)
  tab.key_down("shift")
  expect verdict(tab).starts_with("Goal, in")
  tab.key_up("shift")
  expect tab.value(slider) == "0"
  expect tab.is_visible("1 goal") and tab.is_visible("High Street, 2 stars")
  tab.click("Back to the first street")
  expect heading(tab) == "Pudding Lane" and tab.is_visible("Pudding Lane, 0 stars")
}
