// The panel that goes with a diagram.
import icons { Icon }
import ./diagram_key { DiagramKey }
import ./replay
import ./rules/game { Outcome }
import ./rules/streets { streets }
import ./session
import ./star_views { StarList }
import ./story { headline, story }

const star_counts: List<Text> = ["no stars", "one star", "two stars", "three stars"]

pub fn retry_label(is_practice: Bool) -> Str {
  if is_practice { "Again from there" } else { "Try again" }
}

pub view DiagramPanel(outcome: Outcome) {
  <section class="panel review">
    <DiagramKey outcome={outcome}/>
    <div class="account">
      <h2>{headline(outcome, session.game, session.recording, session.is_demo)}</h2>
      <ol
        class="story"
        aria-label={if outcome is :goal { "How it was scored" } else { "What happened" }}
      >
        for index, line in story(session.recording) key index { <li>{line}</li> }
      </ol>
      if outcome is :goal and session.is_practice {
        <p>"It would have won {star_counts[session.stars_earned.size]}."</p>
      }
    </div>
    if outcome is :goal {
      <StarList won={session.stars_earned} is_practice={session.is_practice}/>
    }
    <div class="row">
      if session.is_demo {
        <button class="primary" autofocus on.click={session.start_over()}>"Let me try"</button>
      } else if outcome is :goal and not session.is_practice {
        <WaysOn/>
      } else {
        <button class="primary" autofocus on.click={session.try_again()}>
          {retry_label(session.is_practice)}
        </button>
      }
      <button class="play-on" on.click={session.play_on()}>
        if session.is_ending_shown { "Retry the last touch" } else { "Play on from here" }
      </button>
      <Scrubber/>
    </div>
  </section>
}

view WaysOn() {
  next = (session.street_index + 1) % streets.size

  <button class="primary" autofocus on.click={session.choose_street(next)}>
    if next == 0 { "Back to the first street" } else { "Next street" }
  </button>
  <button on.click={session.kick_off()}>"Play again"</button>
}

view Scrubber() {
  <div class="scrubber">
    <button class="ghost replay" aria-label="Replay" on.click={replay.watch_again()}>
      <Icon name={icons.play}/>
      <span>"Replay"</span>
    </button>
    <Step
      label="Previous touch, bounce or pause"
      to={session.recording.mark_before(session.shown_tick)}
    >
      <Icon name={icons.skip_back}/>
    </Step>
    <Step label="Next touch, bounce or pause" to={session.recording.mark_after(session.shown_tick)}>
      <Icon name={icons.skip_forward}/>
    </Step>
    <input
      type="range"
      aria-label="Moment of the replay"
      min="0"
      max={session.recording.last_tick()}
      value={session.shown_tick}
      on.input={replay.hold_at(value)}
    />
  </div>
}

// With nowhere to go it's only marked as disabled, so that it keeps the keyboard's focus.
view Step(label: Str, to: Int?, children: view()) {
  <button
    class="ghost icon"
    aria-label={label}
    data-tip={label}
    aria-disabled={to is none}
    on.click={if to is some(tick) { replay.hold_at(tick) }}
  >
    children()
  </button>
}
