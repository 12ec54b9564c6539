// Steps and questions that the page tests share.
import test_tabs { BrowserTab, TestColor, becomes_true, css, open_blank_tab, role, wait }

pub fn canvas() -> Text { css("canvas") }

// Ten frames a second is the fewest at which the game keeps up with the clock.
fn load(tab: BrowserTab, width: Int, height: Int) -> BrowserTab {
  tab.resize(width, height)
  tab.visit("/")
  tab.set_frame_rate(10)
  wait(300ms)
  tab
}

pub fn open_game() -> BrowserTab { load(open_blank_tab(), 1100, 620) }

pub fn open_on_phone() -> BrowserTab {
  tab = open_blank_tab()
  tab.add_touch_screen()
  load(tab, 390, 780)
}

pub fn heading(tab: BrowserTab) -> Text { tab.texts(css("h2")).join("") }
pub fn sign(tab: BrowserTab) -> Text { tab.texts(role(:timer)).join("") }
pub fn touches(tab: BrowserTab) -> Text { tab.texts(css(".touches")).join("") }

// Waits for the attempt to end, and returns what the panel says of it.
pub fn verdict(tab: BrowserTab) -> Text {
  expect becomes_true(30s, () => tab.is_visible(css("h2")))
  heading(tab)
}

// The color at a place given in centimeters. Above a panel in `open_game`'s window, the street's
// middle is in the middle, and 34.4 m fill the width.
pub fn color_in_street(tab: BrowserTab, x: F64, y: F64) -> TestColor {
  height = tab.bounding_box(canvas()).height - tab.bounding_box(css(".panel")).height
  scale = 1100.0 / 3440.0
  tab.color_at(canvas(), 550.0 + (x - 1650.0) * scale, height / 2.0 + (y - 500.0) * scale)
}
