// The streets to choose from, and their stars.
import ./progress
import ./rules/stars { Star }
import ./rules/streets { streets }
import ./session

pub view StreetPicker() {
  <nav class="streets" aria-label="Streets">
    for index, street in streets key index {
      won = Star.all.count(star => progress.tally.has(street.name, star))
      <button
        class="plain"
        aria-label="{street.name}, {won.with_noun("star")}"
        aria-current={index == session.street_index}
        data-tip={street.name}
        on.click={session.choose_street(index)}
      >
        "{index + 1}"
        <small><b>{"★".repeat(won)}</b>{"★".repeat(Star.all.size - won)}</small>
      </button>
    }
  </nav>
}

pub view StarList(won: List<Star>, is_practice: Bool = false) {
  won_label = if is_practice { "Would have won" } else { "Won" }

  <ul class="stars">
    for star in Star.all {
      <li class.won={won.has(star)}>
        <span role="img" aria-label={if won.has(star) { won_label } else { "Not won" }}>
          if won.has(star) { "★" } else { "☆" }
        </span>
        " {session.street.challenge.describe(star)}"
      </li>
    }
  </ul>
}
