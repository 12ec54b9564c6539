// The page's frame, and the claims that cover every handler on it.
import icons { Icon }
import widgets/tooltips
import ./hud { Hud }
import ./late_press { LatePressGuard }
import ./panels { Panel }
import ./presses { PressableStage }
import ./progress
import ./rules/recording { Recording }
import ./session
import ./star_views { StreetPicker }
import ./steering

// No handler saves anything itself. Only the passing of time does, once a recorded game has
// reported a goal. One that's only foreseen, for the aiming line, won't do, and nor will practice.
claim before progress.count_goal(_, _, _) {
  any Recording.play(recording, _, _) returned events {
    events.outcome is some(:goal) and recording.practice_from is none
  }
}

claim never uses progress.count_goal except [session.pass_time]
claim never uses Storage.set except [progress.count_goal]

view Page() {
  <main
    class="game light"
    on.keydown={presses.press_key(event)}
    on.keyup={presses.release_key(event)}
    on.pointerdown={steering.press_off_street(event)}
    on.pointerup={presses.release_stop_button(event)}
    on.pointercancel={presses.release_stop_button(event)}
  >
    <header class.practicing={session.is_practice}>
      <h1>"Hold On for the Handcart"</h1>
      if session.is_practice { <p class="practice"><b>"Practice"</b></p> }
      <StreetPicker/>
      <p class="goals">{progress.tally.goals.with_noun("goal")}</p>
      <Tools/>
    </header>
    <LatePressGuard>
      <PressableStage/>
      if session.phase == :playing { <Hud/> }
      <Panel key={session.street_index}/>
    </LatePressGuard>
    <tooltips.Tooltips/>
  </main>
}

view Tools() {
  <div class="tools">
    <button
      class="ghost icon"
      aria-label="Start over"
      data-tip="Start over"
      data-tip-keys="R"
      on.click={session.start_over()}
    >
      <Icon name={icons.rotate_ccw}/>
    </button>
    <button
      class="ghost icon"
      aria-label="Take a break"
      data-tip="Take a break"
      data-tip-keys="Esc"
      disabled={session.phase != :playing}
      on.click={session.take_break()}
    >
      <Icon name={icons.pause}/>
    </button>
  </div>
}
