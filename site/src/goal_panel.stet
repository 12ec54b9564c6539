// The panel that goes with the replay of a goal.
import icons { Icon }
import ./replay
import ./session
import ./story { story }

pub view GoalPanel() {
  <section class="panel">
    <div>
      <h2>"Goal, in {session.recording.touches().with_noun("touch", "touches")}!"</h2>
      <ol class="story" aria-label="How it was scored">
        for index, line in story(session.recording) key index { <li>{line}</li> }
      </ol>
      <div class="row">
        <button class="primary" autofocus on.click={session.play()}>"Play again"</button>
        <Scrubber last_tick={session.recording.last_tick()}/>
      </div>
    </div>
  </section>
}

view Scrubber(last_tick: Int) {
  <div class="scrubber">
    <button class="ghost" on.click={replay.rewind()}><Icon name={icons.play}/>"Replay"</button>
    <input
      type="range"
      aria-label="Moment of the replay"
      min="0"
      max={last_tick}
      value={replay.shown_tick(last_tick)}
      on.input={replay.hold_at(value)}
    />
  </div>
}
