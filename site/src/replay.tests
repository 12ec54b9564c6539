import test_tabs { TestColor, wait }
import ./playing { Picture, open_game, verdict }
import ./vector { Vector }

const chalk = TestColor { r: 255, g: 248, b: 232, a: 255 }
const gold = TestColor { r: 255, g: 203, b: 71, a: 255 }

// A jog of 3.2 m a second has the ball at about 13 m when the cart comes, and it rolls on 3 or 4 m.
test "a goal's diagram is gold for the pause, and follows the slider" with test_tabs {
  set_time_limit(120s)
  tab = open_game()
  tab.key_down("right")
  expect verdict(tab) == "Goal, in 15 touches!"
  wait(9s)
  diagram = Picture.above_panel(tab)
  expect diagram.color_at(Vector(1450.0, 500.0)) == gold
  expect diagram.color_at(Vector(1000.0, 500.0)).b > gold.b
  expect diagram.color_at(Vector(260.0, 478.0)) == chalk

  tab.type("Moment of the replay", "100")
  wait(1s)
  expect tab.value("Moment of the replay") == "100"
  expect diagram.color_at(Vector(1450.0, 500.0)).r < 60

  tab.click("Replay")
  wait(4s)
  expect diagram.color_at(Vector(1450.0, 500.0)) == gold
}
