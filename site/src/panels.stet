// The panel under the street, which shows whenever the ball isn't in play.
import ./diagram_panel { DiagramPanel, retry_label }
import ./progress
import ./rules/stars { Star }
import ./session
import ./star_views { StarList }
import ./story { describe_state, headline }

const wide_tip = "The whole ball has to cross between the two yellow crates."

pub view Panel() {
  match session.phase {
    :playing => {}
    :ready => <Prompt
      title={session.street.name}
      detail={session.street.tip}
      button="Kick off"
      on.go={session.kick_off()}
    />
    :on_break if session.is_at_practice_start => <Prompt
      title="Ready to play on"
      detail={describe_state(session.game, session.recording)}
      button="Carry on"
      on.go={session.carry_on()}
    />
    :on_break => <Prompt
      title="Taking a break"
      detail="This time even the ball waits."
      button="Carry on"
      on.go={session.carry_on()}
    />
    :over(:goal) => <DiagramPanel outcome={:goal}/>
    :studying(miss) => <DiagramPanel outcome={miss}/>
    :over(miss) => <Prompt
      title={headline(miss, session.game, session.recording, session.is_demo)}
      detail={if miss is :wide { wide_tip } else { session.street.tip }}
      button={retry_label(session.is_practice)}
      on.go={session.try_again()}
    />
  }
}

view Prompt(title: Str, detail: Str, button: Str, on.go) {
  <section class="panel prompt">
    <div>
      <h2>{title}</h2>
      <p>{detail}</p>
      <div class="row">
        <button class="primary" autofocus on.click={on.go()}>{button}</button>
        if session.phase is :over(_) {
          <button on.click={session.study_miss()}>"See what happened"</button>
        }
        <button on.click={session.show_demo()}>"Show me how"</button>
      </div>
    </div>
    <StarList won={Star.all.filter(star => progress.tally.has(session.street.name, star))}/>
    <Controls/>
  </section>
}

view Controls() {
  <dl class="controls for-keys">
    <dt>"Dribble"</dt>
    <dd><kbd>"Arrows"</kbd>" or "<kbd>"WASD"</kbd>", or lead with the mouse"</dd>
    <dt>"Sprint"</dt>
    <dd><kbd>"Shift"</kbd>", or point further away"</dd>
    <dt>"Kick"</dt>
    <dd>
      "Hold "<kbd>"Space"</kbd>" or the mouse button, steer to aim, and let go at the right weight"
    </dd>
    <YellowHelp/>
    <dt>"Stop"</dt>
    <dd><kbd>"X"</kbd>" or a right-click stops the ball dead"</dd>
  </dl>
  <dl class="controls for-touch">
    <dt>"Dribble"</dt>
    <dd>"Drag anywhere. Further is faster."</dd>
    <dt>"Kick"</dt>
    <dd>"Hold the red button, aim with another finger, and let go."</dd>
    <YellowHelp/>
    <dt>"Stop"</dt>
    <dd>"Tap Stop to stop the ball dead."</dd>
  </dl>
}

view YellowHelp() {
  <dt>"Yellow"</dt>
  <dd>"Where a kick rolls in a pause"</dd>
}
