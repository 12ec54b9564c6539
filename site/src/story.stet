// A recording in words, to go with its diagram.
import ./rules/defender { Child }
import ./rules/game { Game, Outcome }
import ./rules/recording { Pause, Recording }
import ./rules/traffic { Timing, Traffic, pause_ticks }
import ./rules/units { ticks_per_second }
import ./vector { length_in_cm }

// Touches with nothing between them are told together.
pub fn story(recording: Recording) -> List<Text> {
  var lines = List<Text>(), run = 0
  for mark in recording.marks {
    run = if mark.what is :touch(_) { run + 1 } else { 0 }
    if run > 1 { _ = lines.pop() }
    lines.push(match mark.what {
      :touch(_) => run.with_noun("touch", "touches")
      :bounce(surface) => "off a {surface.name}"
      :pause(pause) => describe_pause(recording, pause)
    })
  }

  lines
}

pub fn describe_pause(recording: Recording, pause: Pause) -> Text {
  meters = length_in_cm(recording.distance_rolled(pause)) / 100.0
  passed = recording.defenders_passed(pause)
  "pause: {meters.to_fixed(1)} m" + if passed == 0 { "" } else { " past {passed} frozen" }
}

pub fn headline(outcome: Outcome, game: Game, recording: Recording, is_demo: Bool) -> Text {
  opening = if is_demo {
    "Like that"
  } else if recording.is_practice() {
    "Practice goal"
  } else {
    "Goal"
  }

  match outcome {
    :goal => "{opening}, in {recording.touches().with_noun("touch", "touches")}!"
    :wide => "Wide!"
    :tackled(child) => describe_tackle(child, game.timetable.timing(game.tick))
  }
}

pub fn describe_tackle(child: Child, timing: Timing) -> Text {
  "{child.title} got there " + match timing {
    :before_cart(ticks) => "{seconds_text(ticks)} before the cart"
    :after_cart(ticks) => "{seconds_text(ticks)} after the cart left"
  }
}

pub fn describe_state(game: Game, recording: Recording) -> Text {
  "{recording.touches().with_noun("touch", "touches")} so far. {describe_traffic(game.traffic())}"
}

pub fn describe_traffic(traffic: Traffic) -> Text {
  match traffic {
    :clear(ticks) => "Handcart in {seconds_text(ticks)}"
    :cart(ticks) => "Hold on! {seconds_text(pause_ticks - ticks)}"
  }
}

// It rounds up, and never says 0.0.
fn seconds_text(ticks: Int) -> Text {
  tenths = max(1, (ticks * 10).ceil_div(ticks_per_second))
  "{tenths / 10}.{tenths % 10} s"
}

expect [0, 1, 60, 61].map(seconds_text) == ["0.1 s", "0.1 s", "1.0 s", "1.1 s"]
