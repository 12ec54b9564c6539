// A diagram and its replay, as the page shows them.
import test_tabs { css, wait }
import ./helpers/colors
import ./helpers/picture { Picture }
import ./helpers/steps {
  canvas, heading, hold_replay_at, open_game, open_sized, open_wide, slider, verdict, watch_demo,
}
import ./rules/fixtures { record_demo }
import ./rules/point { Point }
import ./rules/streets { streets }
import ./vector { Vector }

// A jog of 3.2 m a second has the ball at about 13 m when the cart comes, and it rolls on 3 or 4 m.
test "a goal's diagram is gold for the pause, and follows the slider" with test_tabs {
  set_time_limit(120s)
  tab = open_game()
  tab.key_down("right")
  expect verdict(tab) == "Goal, in 15 touches!"
  wait(9s)
  diagram = Picture.above_panel(tab)
  expect diagram.color_at(Vector(1450.0, 500.0)) == colors.gold
  expect diagram.color_at(Vector(1000.0, 500.0)).b > colors.gold.b
  expect diagram.color_at(Vector(260.0, 478.0)) == colors.chalk

  tab.type(slider, "100")
  wait(1s)
  expect tab.value(slider) == "100"
  expect diagram.color_at(Vector(1450.0, 500.0)).r < 60

  tab.click("Replay")
  wait(4s)
  expect diagram.color_at(Vector(1450.0, 500.0)) == colors.gold
}

test "each street's diagram has the ball, touches, bounces and pauses of a native game"
    with test_tabs {
  set_time_limit(120s)
  street = each(streets)
  (_, native) = record_demo(street)
  tab = open_wide()
  watch_demo(tab, street.name)
  diagram = Picture.above_panel(tab)
  hold_replay_at(tab, native.last_tick())
  wait(2s)
  for mark in native.marks {
    ball = native.ball_at(mark.tick)
    expect match mark.what {
      :touch(_) => diagram.shows_around(colors.chalk, ball, 23.0)
        and diagram.shows_around(colors.slate, ball, 30.0)
      :bounce(_) => diagram.shows_around(colors.bounce, ball, 29.0)
      :pause(pause) =>
        pause.frozen.all(child => diagram.shows_around(colors.frozen_cross, child.position, 18.0))
    }
  }

  for tick in 0..=native.last_tick() by 40 {
    hold_replay_at(tab, tick)
    expect diagram.shows_ball(native.frames[tick])
  }
}

// At these ticks of this demo, nobody is wholly hidden by anyone else.
test "a diagram has each child and each point that's chased, at the slider's moment"
    with test_tabs {
  set_time_limit(120s)
  tab = open_wide()
  watch_demo(tab, "Curbstone Way")
  wait(2s)
  diagram = Picture.above_panel(tab)
  for tick in [50, 100, 150] {
    (native, _) = record_demo(streets[2], ticks: tick)
    hold_replay_at(tab, tick)
    expect diagram.shows_around(colors.player, native.player.position, 38.0)
    for defender in native.defenders {
      expect diagram.shows_around(colors.defender_counter, defender.position, 22.0)
      expect diagram.shows_around(colors.chased_ring, defender.target, 24.0)
    }

    // Nobody is left behind where they started.
    expect not diagram.shows_around(colors.defender_counter, Point.from_cm(1350, 500), 22.0)
  }

  expect tab.texts(css(".key li")) == [
    "You", "Your run", "Defender", "Point chased", "Frozen defender", "Ball", "Ball in a pause",
    "Touch", "Bounce", "Goal",
  ]
}

// The ball's trail is far lower, so any gold that's this near the top is the caption's.
test "a pause's caption is on the screen of a small laptop" with test_tabs {
  set_time_limit(120s)
  tab = open_sized(1366, 650)
  watch_demo(tab, "Pudding Lane")
  hold_replay_at(tab, record_demo(streets[0]).1.last_tick())
  wait(2s)
  rows = List.filled_by(20, row => 2.0 * F64(row)).filter(y => {
    List
      .filled_by(40, column => 660.0 + F64(column))
      .any(x => tab.color_at(canvas(), x, y) == colors.gold)
  })

  expect rows.size >= 4 and rows[0] > 0.0
}

test "two buttons step through the touches and the start of the pause, by click or key"
    with test_tabs {
  set_time_limit(120s)
  (previous, next) = ("Previous touch, bounce or pause", "Next touch, bounce or pause")
  tab = open_game()
  watch_demo(tab, "High Street")
  expect heading(tab) == "Like that, in 5 touches!"
  hold_replay_at(tab, 0)
  expect tab.is_disabled(previous) and not tab.is_disabled(next)
  for stop in [13, 28, 43, 87, 174, 190] {
    tab.click(next)
    wait(200ms)
    expect tab.value(slider) == "{stop}"
  }

  expect tab.is_disabled(next) and tab.is_focused(next)
  hold_replay_at(tab, 412)
  tab.focus(previous)
  for stop in [190, 174, 87, 43, 28, 13, 13] {
    tab.press("enter")
    expect tab.value(slider) == "{stop}"
  }
}
