// The panel that goes with a diagram.
import icons { Icon }
import ./diagram_key { DiagramKey }
import ./replay
import ./rules/game { Outcome }
import ./rules/streets { streets }
import ./session
import ./star_views { StarList }
import ./story { headline, story }

pub view DiagramPanel(outcome: Outcome) {
  <section class="panel review">
    <DiagramKey outcome={outcome}/>
    <div class="account">
      <h2>{headline(outcome, session.game, session.recording, session.is_demo)}</h2>
      <ol class="story" aria-label={if outcome is :goal { "How it was scored" } else { "What happened" }}>
        for index, line in story(session.recording) key index { <li>{line}</li> }
      </ol>
    </div>
    if outcome is :goal { <StarList won={session.stars_earned}/> }
    <div class="row">
      if session.is_demo {
        <button class="primary" autofocus on.click={session.start_over()}>"Let me try"</button>
      } else if outcome is :goal {
        <WaysOn/>
      } else {
        <button class="primary" autofocus on.click={session.play()}>"Try again"</button>
      }
      <Scrubber last_tick={session.recording.last_tick()}/>
    </div>
  </section>
}

view WaysOn() {
  next = (session.street_index + 1) % streets.size

  <button class="primary" autofocus on.click={session.choose_street(next)}>
    if next == 0 { "Back to the first street" } else { "Next street" }
  </button>
  <button on.click={session.play()}>"Play again"</button>
}

view Scrubber(last_tick: Int) {
  <div class="scrubber">
    <button class="ghost" on.click={replay.rewind()}><Icon name={icons.play}/>"Replay"</button>
    <input
      type="range"
      aria-label="Moment of the replay"
      min="0"
      max={last_tick}
      value={replay.shown_tick(last_tick)}
      on.input={replay.hold_at(value)}
    />
  </div>
}
