// Steps and questions that the page tests share.
import test_tabs { BrowserTab, becomes_true, css, open_blank_tab, role, wait }

pub fn canvas() -> Text { css("canvas") }

// Ten frames a second is the fewest at which the game keeps up with the clock.
fn load(tab: BrowserTab, width: Int, height: Int) -> BrowserTab {
  tab.resize(width, height)
  tab.visit("/")
  tab.set_frame_rate(10)
  wait(300ms)
  tab
}

pub fn open_game() -> BrowserTab { load(open_blank_tab(), 1100, 620) }

pub fn open_sized(width: Int, height: Int) -> BrowserTab { load(open_blank_tab(), width, height) }

pub fn open_wide() -> BrowserTab { load(open_blank_tab(), 1800, 760) }

pub fn open_on_phone(width: Int = 390, height: Int = 780) -> BrowserTab {
  tab = open_blank_tab()
  tab.add_touch_screen()
  load(tab, width, height)
}

pub fn heading(tab: BrowserTab) -> Text { tab.texts(css("h2")).join("") }
pub fn sign(tab: BrowserTab) -> Text { tab.texts(role(:timer)).join("") }
pub fn touches(tab: BrowserTab) -> Text { tab.texts(css(".touches")).join("") }

// Waits for the attempt to end, and returns what the panel says of it.
pub fn fresh_verdict(tab: BrowserTab) -> Text {
  expect becomes_true(30s, () => tab.is_visible(css("h2")))
  heading(tab)
}

// The same, but it goes on waiting until the panel can be pressed.
pub fn verdict(tab: BrowserTab) -> Text {
  result = fresh_verdict(tab)
  wait(700ms)
  result
}

pub fn hold(tab: BrowserTab, key: Str, time: Duration) {
  tab.key_down(key)
  wait(time)
  tab.key_up(key)
}

// This is for a street that has no stars yet.
pub fn choose_street(tab: BrowserTab, street: Str) { tab.click("{street}, 0 stars") }

pub fn stand_still_in(tab: BrowserTab, street: Str) -> Text {
  choose_street(tab, street)
  tab.click("Kick off")
  verdict(tab)
}

pub fn start_demo(tab: BrowserTab, street: Str) {
  choose_street(tab, street)
  tab.click("Show me how")
}

pub fn watch_demo(tab: BrowserTab, street: Str) {
  start_demo(tab, street)
  expect verdict(tab).starts_with("Like that")
}

// Kicks off, and leaves both keys down.
pub fn start_sprint(tab: BrowserTab) {
  tab.key_down("shift")
  tab.key_down("right")
}

pub fn sprint_to_goal(tab: BrowserTab) -> Text {
  start_sprint(tab)
  result = verdict(tab)
  tab.key_up("right")
  tab.key_up("shift")
  result
}

// Leads the child up Pudding Lane with the mouse, and then past the right-hand crate.
pub fn lead_wide(tab: BrowserTab) -> Text {
  tab.click("Kick off")
  tab.point_at(canvas(), 1090.0, 285.0)
  wait(7s)
  tab.point_at(canvas(), 1090.0, 520.0)
  verdict(tab)
}

pub const slider = "Moment of the replay"

pub fn last_moment(tab: BrowserTab) -> Int {
  tab.attribute(slider, "max")?.to_int() else panic("the slider has no end")
}

pub fn hold_replay_at(tab: BrowserTab, tick: Int) {
  tab.type(slider, "{tick}")
  wait(100ms)
}

pub fn play_on_from(tab: BrowserTab, tick: Int) {
  hold_replay_at(tab, tick)
  tab.click("Play on from here")
}

pub fn story_lines(tab: BrowserTab) -> List<Text> { tab.texts(css(".story li")) }
