// Steps and questions that the page tests share.
import test_tabs { BrowserTab, becomes_true, css, open_blank_tab, role, wait }

pub fn canvas() -> Text { css("canvas") }

// Ten frames a second is the fewest at which the game keeps up with the clock.
fn load(tab: BrowserTab, width: Int, height: Int) -> BrowserTab {
  tab.resize(width, height)
  tab.visit("/")
  tab.set_frame_rate(10)
  wait(300ms)
  tab
}

pub fn open_game() -> BrowserTab { load(open_blank_tab(), 1100, 620) }

pub fn open_on_phone() -> BrowserTab {
  tab = open_blank_tab()
  tab.add_touch_screen()
  load(tab, 390, 780)
}

pub fn heading(tab: BrowserTab) -> Text { tab.texts(css("h2")).join("") }
pub fn sign(tab: BrowserTab) -> Text { tab.texts(role(:timer)).join("") }
pub fn touches(tab: BrowserTab) -> Text { tab.texts(css(".touches")).join("") }

// Waits for the attempt to end, and returns what the panel says of it.
pub fn verdict(tab: BrowserTab) -> Text {
  expect becomes_true(30s, () => tab.is_visible(css("h2")))
  heading(tab)
}
