// A page's rules run as JavaScript, and a test's run natively. These play each street both ways.
import test_tabs { css, wait }
import ./helpers/steps {
  choose_street, heading, last_moment, open_game, story_lines, verdict, watch_demo,
}
import ./rules/fixtures { jog, record, record_demo }
import ./rules/streets { streets }
import ./story { describe_tackle, story }

with test_tabs

test "each street's demo ends on the same tick in the browser, with the same story and stars" {
  set_time_limit(120s)
  shown = each(streets)
  (_, native) = record_demo(shown)
  tab = open_game()
  watch_demo(tab, shown.name)
  expect heading(tab) == "Like that, in {native.touches()} touches!"
  expect last_moment(tab) == native.last_tick()
  expect story_lines(tab) == story(native)
  expect tab.count(css(".won")) == 3
}

test "a straight jog up each street ends the same way in the browser" {
  set_time_limit(120s)
  jogged = each(streets)
  (ended, native) = record(jogged.layout, [(1500, jog)])
  tab = open_game()
  choose_street(tab, jogged.name)
  tab.key_down("right")
  expect verdict(tab) == match ended.outcome {
    some(:tackled(child)) => describe_tackle(child, jogged.layout.timetable.timing(ended.tick))
    else => "Goal, in {native.touches()} touches!"
  }
}
