// The tally that's saved in this browser.
import storage
import ./rules/stars { Star }
import ./rules/tally { Tally }

live saved = storage.slot("tally", Tally {})
pub live tally = @saved.value

pub fn count_goal(street: Str, earned: [Star]) {
  // The goal goes through the tally's own rule.
  claim Tally.add_goal called

  @saved.change(it => it.add_goal(street, earned))
}
