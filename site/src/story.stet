// A recording in words, to go with its diagram.
import ./rules/recording { Pause, Recording }
import ./vector { length_in_cm }

// Touches with nothing between them are told together.
pub fn story(recording: Recording) -> List<Text> {
  var lines = List<Text>(), run = 0
  for mark in recording.marks {
    run = if mark.what is :touch(_) { run + 1 } else { 0 }
    if run > 1 { _ = lines.pop() }
    lines.push(match mark.what {
      :touch(_) => run.with_noun("touch", "touches")
      :bounce(surface) => "off a {surface.name}"
      :pause(pause) => describe_pause(recording, pause)
    })
  }

  lines
}

pub fn describe_pause(recording: Recording, pause: Pause) -> Text {
  meters = length_in_cm(recording.distance_rolled(pause)) / 100.0
  passed = recording.defenders_passed(pause)
  "pause: {meters.to_fixed(1)} m" + if passed == 0 { "" } else { " past {passed} frozen" }
}
