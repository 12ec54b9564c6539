// The tally that's saved in this browser.
import storage
import ./rules/game { Game }
import ./rules/recording { Recording }
import ./rules/streets { Street }
import ./rules/tally { Tally }

live saved = storage.slot("tally", Tally {})
pub live tally = @saved.value

pub fn count_goal(street: Street, game: Game, recording: Recording) {
  // Practice never changes the stars or the total.
  proved require recording.practice_from is none

  // The goal goes through the tally's own rule.
  claim Tally.add_goal called

  earned = street.challenge.stars_earned(game, recording)
  @saved.change(it => it.add_goal(street.name, earned))
}
