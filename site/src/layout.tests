import test_tabs { BrowserTab, css, wait }
import ./playing { open_game, open_on_phone, play_on_from, verdict, watch_demo }

with test_tabs

test "a small phone that's held sideways shows the button for a break" {
  tab = open_on_phone()
  tab.resize(667, 375)
  button = tab.bounding_box("Take a break")
  expect button.x + button.width <= 667.0
}

// Phones held either way, a zoomed laptop, small windows, tablets and a laptop.
const windows = [
  (320, 568), (360, 640), (390, 780), (568, 320), (640, 360), (667, 375), (740, 360), (844, 390),
  (600, 590), (700, 500), (800, 600), (768, 1024), (900, 1100), (1366, 650),
]

// Lists the windows in which a heading or a control is cut off, or has to be scrolled to.
fn misfits(tab: BrowserTab) -> List<(Int, Int)> {
  windows.filter(((width, height)) => {
    tab.resize(width, height)
    wait(100ms)
    panel_top = tab.bounding_box(css(".panel")).y
    are_outside = tab.bounding_boxes(css("h2, button, input")).any(box => {
      box.x < 0.0 or box.x + box.width > F64(width) or box.y + box.height > F64(height)
    })

    are_outside
      or tab.bounding_box(css("h2")).y < panel_top
      or tab.overflows_horizontally(css("html"))
  })
}

test "every control is on the screen in any window, before a kickoff and after a goal" {
  set_time_limit(120s)
  tab = if each(true, false) { open_on_phone() } else { open_game() }
  expect misfits(tab) == []
  tab.key_down("shift")
  tab.key_down("right")
  expect verdict(tab).starts_with("Goal")
  expect misfits(tab) == []

  // This street has the longest tip.
  tab.click("Curbstone Way, 0 stars")
  expect misfits(tab) == []
}

test "every control is on the screen in any window, after a miss and all through practice" {
  set_time_limit(120s)
  tab = if each(true, false) { open_on_phone() } else { open_game() }
  watch_demo(tab, "High Street")
  expect misfits(tab) == []
  play_on_from(tab, 411)
  expect misfits(tab) == []
  tab.click("Carry on")
  expect verdict(tab).starts_with("Practice goal")
  expect misfits(tab) == []
  play_on_from(tab, 100)
  tab.click("Carry on")
  expect verdict(tab).starts_with("Nell got there")
  expect misfits(tab) == []
  tab.click("See what happened")
  expect misfits(tab) == []
}
