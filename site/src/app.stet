// The page's frame, and its keys.
import icons { Icon }
import widgets/tooltips
import ./hud { Hud }
import ./keys { Job, job_of }
import ./late_press { LatePressGuard }
import ./panels { Panel }
import ./progress
import ./rules/recording { Recording }
import ./session
import ./stage { Stage }
import ./star_views { StreetPicker }
import ./steering

// No handler saves anything itself. Only the passing of time does, once a recorded game has
// reported a goal. One that's only foreseen, for the aiming line, won't do, and nor will practice.
claim before progress.count_goal(_, _, _) {
  any Recording.play(recording, _, _) returned events {
    events.outcome is some(:goal) and recording.practice_from is none
  }
}

claim never uses progress.count_goal except [session.pass_time]
claim never uses Storage.set except [progress.count_goal]

fn press_key(event: KeyEvent) {
  if event.ctrl or event.meta or event.alt { return }
  job = job_of(event.code, event.key) else return
  if job is :start_over | :take_break { event.prevent_default() }
  match job {
    :left | :right | :up | :down => press_direction(event, job)
    :sprint => steering.hold_key(event.code, job)
    :kick => press_space(event)
    :stop => if not event.repeat { session.hold_stop(:key(event.code)) }
    :start_over => session.start_over()
    :take_break => session.take_break()
  }
}

// A key that's still down from the last attempt repeats, and mustn't start the next one.
fn press_direction(event: KeyEvent, job: Job) {
  steering.hold_key(event.code, job)
  if not event.repeat and session.phase is :ready | :on_break { session.play() }
}

fn press_space(event: KeyEvent) {
  late_press.guard_space(event)
  if not event.repeat { session.hold_kick(stage.camera) }
}

// This goes by the place alone, since what a key types can change while it's down.
fn release_key(event: KeyEvent) {
  steering.release_key(event.code)
  if event.code == "Space" { session.release_kick(stage.camera) }
  session.release_stop(:key(event.code))
}

// A key that's let go in another window is never reported, so this lets go of them all.
task break_on_leaving {
  loop {
    await Window.wait_for(["blur", "visibilitychange"])
    steering.release_all()
    session.take_break()
  }
}

view Page() {
  <main
    class="game light"
    on.keydown={press_key(event)}
    on.keyup={release_key(event)}
    on.pointerdown={steering.choose_pointer(event)}
    on.pointerup={session.release_stop(:screen_button(event.id))}
    on.pointercancel={session.release_stop(:screen_button(event.id))}
  >
    <header class.practicing={session.is_practice}>
      <h1>"Hold On for the Handcart"</h1>
      if session.is_practice { <p class="practice"><b>"Practice"</b></p> }
      <StreetPicker/>
      <p class="goals">{progress.tally.goals.with_noun("goal")}</p>
      <Tools/>
    </header>
    <LatePressGuard>
      <Stage/>
      if session.phase == :playing { <Hud/> }
      <Panel key={session.street_index}/>
    </LatePressGuard>
    <tooltips.Tooltips/>
  </main>
}

view Tools() {
  <div class="tools">
    <button
      class="ghost icon"
      aria-label="Start over"
      data-tip="Start over"
      data-tip-keys="R"
      on.click={session.start_over()}
    >
      <Icon name={icons.rotate_ccw}/>
    </button>
    <button
      class="ghost icon"
      aria-label="Take a break"
      data-tip="Take a break"
      data-tip-keys="Esc"
      disabled={session.phase != :playing}
      on.click={session.take_break()}
    >
      <Icon name={icons.pause}/>
    </button>
  </div>
}
