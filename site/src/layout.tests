import test_tabs
import ./playing { open_on_phone }

with test_tabs

test "a small phone that's held sideways shows the button for a break" {
  tab = open_on_phone()
  tab.resize(667, 375)
  button = tab.bounding_box("Take a break")
  expect button.x + button.width <= 667.0
}
