import test_tabs
import ./playing { open_game, verdict }

with test_tabs

test "a tackle's heading gives its timing" {
  set_time_limit(120s)
  (street, words) = each(
    ("Curbstone Way", "Otto got there 0.2 s before the cart"),
    ("Knocker Street", "Mabel got there 0.5 s after the cart left"),
  )
  tab = open_game()
  tab.click("{street}, 0 stars")
  tab.click("Kick off")
  expect verdict(tab) == words
}
