import test_tabs { BoundingBox, BrowserTab, css, wait }
import ./helpers/colors
import ./helpers/steps {
  canvas, choose_street, open_game, open_on_phone, play_on_from, sprint_to_goal, stand_still_in,
  verdict, watch_demo,
}
import ./vector { Vector }

with test_tabs

test "a small phone that's held sideways shows the button for a break" {
  tab = open_on_phone()
  tab.resize(667, 375)
  button = tab.bounding_box("Take a break")
  expect button.x + button.width <= 667.0
}

// Phones held either way, a zoomed laptop, small windows, tablets and a laptop.
const windows = [
  (320, 568), (360, 640), (390, 780), (568, 320), (640, 360), (667, 375), (740, 360), (844, 390),
  (600, 590), (700, 500), (800, 600), (768, 1024), (900, 1100), (1366, 650),
]

// Lists the windows in which a heading or a control is cut off, or has to be scrolled to.
fn misfits(tab: BrowserTab) -> List<(Int, Int)> {
  windows.filter(((width, height)) => {
    tab.resize(width, height)
    wait(100ms)
    panel_top = tab.bounding_box(css(".panel")).y
    are_outside = tab.bounding_boxes(css("h2, button, input")).any(box => {
      box.x < 0.0 or box.x + box.width > F64(width) or box.y + box.height > F64(height)
    })

    are_outside
      or tab.bounding_box(css("h2")).y < panel_top
      or tab.overflows_horizontally(css("html"))
  })
}

test "every control is on the screen in any window, before a kickoff and after a goal" {
  set_time_limit(120s)
  tab = if each(true, false) { open_on_phone() } else { open_game() }
  expect misfits(tab) == []
  expect sprint_to_goal(tab).starts_with("Goal")
  expect misfits(tab) == []

  // This street has the longest tip.
  choose_street(tab, "Curbstone Way")
  expect misfits(tab) == []
}

test "every control is on the screen in any window, after a miss and all through practice" {
  set_time_limit(120s)
  tab = if each(true, false) { open_on_phone() } else { open_game() }
  watch_demo(tab, "High Street")
  expect misfits(tab) == []
  play_on_from(tab, 411)
  expect misfits(tab) == []
  tab.click("Carry on")
  expect verdict(tab).starts_with("Practice goal")
  expect misfits(tab) == []
  play_on_from(tab, 100)
  tab.click("Carry on")
  expect verdict(tab).starts_with("Nell got there")
  expect misfits(tab) == []
  tab.click("See what happened")
  expect misfits(tab) == []
}

// The last street has the longest button, and this goal has two pauses to tell of.
test "every control is on the screen in any window, after the wordiest goal" {
  set_time_limit(120s)
  tab = open_on_phone()
  tab.resize(1100, 620)
  choose_street(tab, "High Street")
  tab.click("Kick off")
  wait(600ms)
  tab.key_down("right")
  wait(600ms)
  tab.key_down("shift")
  expect verdict(tab).starts_with("Goal") and tab.is_visible("Back to the first street")
  expect misfits(tab) == []
}

fn overlap(a: BoundingBox, b: BoundingBox) -> Bool {
  min(a.x + a.width, b.x + b.width) - max(a.x, b.x) > 0.5
    and min(a.y + a.height, b.y + b.height) - max(a.y, b.y) > 0.5
}

test "Stop is beside Kick in any window, and covers neither it, the sign nor the count" {
  set_time_limit(120s)
  tab = open_on_phone()
  tab.tap("Kick off")
  for (width, height) in [(390, 800), (800, 360), (641, 590)] + windows[..] {
    tab.resize(width, height)
    wait(100ms)
    (stop, kick) = (tab.bounding_box("Stop"), tab.bounding_box("Kick"))
    expect tab.count(css(".kick, .sign, .touches")) == 3
    expect not tab.bounding_boxes(css(".kick, .sign, .touches")).any(box => overlap(box, stop))
    expect Vector(stop.x - kick.x, stop.y - kick.y).length() < 100.0
    expect stop.x + stop.width <= F64(width) and stop.y + stop.height <= F64(height)
  }
}

// Finds the street's two ends on the slate above the panel, and from those its corners.
fn street_box(tab: BrowserTab) -> BoundingBox {
  stage = tab.bounding_box(canvas())
  middle = Vector(stage.width, tab.bounding_box(css(".panel")).y - stage.y) / 2.0
  (along, across) = if stage.height > stage.width {
    (Vector(0.0, 1.0), Vector(1.0, 0.0))
  } else {
    (Vector(1.0, 0.0), Vector(0.0, 1.0))
  }

  var reach = middle.x * along.x + middle.y * along.y - 2.0
  expect is_slate(tab, middle + along * reach) and is_slate(tab, middle - along * reach)
  while is_slate(tab, middle - along * reach) { reach -= 2.0 }
  half = along * reach + across * (reach / 3.3)
  expect not is_slate(tab, middle - half * 0.97) and not is_slate(tab, middle + half * 0.97)
  corner = middle - half + Vector(stage.x, stage.y)
  BoundingBox { x: corner.x, y: corner.y, width: 2.0 * half.x, height: 2.0 * half.y }
}

fn is_slate(tab: BrowserTab, pixel: Vector) -> Bool {
  tab.color_at(canvas(), pixel.x, pixel.y) == colors.slate
}

// The street has to be at least as long as the last of each three numbers.
fn expect_uncrowded(tab: BrowserTab) {
  for (width, height, least) in [(1280, 720, 1200.0), (390, 800, 400.0), (800, 360, 400.0)] {
    tab.resize(width, height)
    wait(2s)
    street = street_box(tab)
    expect max(street.width, street.height) >= least and tab.count(css(".key li")) == 10
    boxes = tab.bounding_boxes(css("button, input, h2, .key li, .practice b")) + [street]
    for index, box in boxes {
      expect box.x >= 0.0 and box.x + box.width <= F64(width)
      expect box.y >= 0.0 and box.y + box.height <= F64(height)
      expect not boxes[..index].any(other => overlap(box, other))
    }
  }
}

test "the whole street, the key and every button show, for a miss and for a practice goal" {
  set_time_limit(120s)
  tab = if each(true, false) { open_on_phone() } else { open_game() }
  _ = stand_still_in(tab, "Knocker Street")
  tab.click("See what happened")
  expect_uncrowded(tab)

  watch_demo(tab, "High Street")
  play_on_from(tab, 411)
  tab.click("Carry on")
  expect verdict(tab).starts_with("Practice goal")
  expect_uncrowded(tab)
}
