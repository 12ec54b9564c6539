// Each street has three stars: for a goal, for its dare, and for a goal in few touches.
import json { Json }
import ./game { Game }
import ./ground { Surface }
import ./recording { Recording }

pub type Star = goal | dare | few_touches
pub Star is Json

pub type Dare = roll_past(count: Int) | rebound(Surface) | score_in_pause

pub data Challenge { dare: Dare, most_touches: Int }

pub fn Challenge.describe(self, star: Star) -> Text {
  match (star, @dare) {
    (:goal, _) => "Score a goal"
    (:few_touches, _) => "Score in {@most_touches} touches or fewer"
    (:dare, :roll_past(count)) => "Roll past {count} frozen in one pause, and score"
    (:dare, :rebound(surface)) => "Rebound off a {surface.name}, and score"
    (:dare, :score_in_pause) => "Score while everyone is frozen"
  }
}

pub fn Challenge.stars_earned(self, game: Game, recording: Recording) -> List<Star> {
  claim result.is_empty() == (game.outcome != some(:goal))
  claim if game.outcome is some(:goal) {
    result.has(:goal) and result.has(:few_touches) == (recording.touches() <= @most_touches)
  }

  // This is a pattern because, in Stet 56's JavaScript, `==` and `!=` take `some(:goal)` for none,
  // and `some(:wide)` for a goal. A claim never runs, so it's safe there.
  if game.outcome is not some(:goal) { return [] }
  var stars: List<Star> = [:goal]
  if @dare.is_met(recording) { stars.push(:dare) }
  if recording.touches() <= @most_touches { stars.push(:few_touches) }
  stars
}

fn Dare.is_met(self, recording: Recording) -> Bool {
  match self {
    :roll_past(count) => recording.pauses().any(pause => recording.defenders_passed(pause) >= count)
    :rebound(surface) => recording.bounces().has(surface)
    :score_in_pause => recording.pauses().any(pause => pause.until == recording.last_tick())
  }
}
