// The page's frame, and its keys.
import icons { Icon }
import widgets/shortcuts
import widgets/tooltips
import ./hud { Hud }
import ./panels { Panel }
import ./progress
import ./rules/recording { Recording }
import ./session
import ./stage { Stage }
import ./star_views { StreetPicker }
import ./steering

// No handler saves anything itself. Only the passing of time does, once a recorded game has
// reported a goal. One that's only foreseen, for the aiming line, won't do, and nor will practice.
claim before progress.count_goal(_, _, _) {
  any Recording.play(recording, _, _) returned events {
    events.outcome is some(:goal) and recording.practice_from is none
  }
}

claim never uses progress.count_goal except [session.pass_time]
claim never uses Storage.set except [progress.count_goal]

type Shortcut = start_over | take_break

const commands = [
  shortcuts.Command { id: Shortcut.start_over, label: "Start over", keys: "r" },
  shortcuts.Command { id: Shortcut.take_break, label: "Take a break", keys: "escape" },
]

var listener = shortcuts.Listener()

fn run(shortcut: Shortcut) {
  match shortcut {
    :start_over => session.start_over()
    :take_break => session.take_break()
  }
}

fn press_key(event: KeyEvent) {
  // Shift is held to sprint, so it's never part of a shortcut.
  unshifted = KeyEvent { ..event, shift: false }
  if @listener.press(unshifted, commands) is some(shortcut) { run(shortcut) }
  if event.ctrl or event.meta or event.alt { return }
  steering.hold_key(event.code)
  if event.code == "Space" { press_space(event) }
  if event.code == "KeyX" and not event.repeat { session.hold_stop(:x_key) }

  // A key that's still down from the last attempt repeats, and mustn't start the next one.
  is_fresh_move = steering.is_direction_key(event.code) and not event.repeat
  if is_fresh_move and session.phase is :ready | :on_break { session.play() }
}

// Between attempts Space presses a button, unless it's still down from a kick, or came too late for
// one.
fn press_space(event: KeyEvent) {
  if event.repeat or session.phase == :playing or session.has_just_ended { event.prevent_default() }
  if not event.repeat { session.hold_kick(stage.camera) }
}

fn release_key(event: KeyEvent) {
  steering.release_key(event.code)
  if event.code == "Space" { session.release_kick(stage.camera) }
  if event.code == "KeyX" { session.release_stop(:x_key) }
}

// A key that's let go in another window is never reported, so this lets go of them all.
task break_on_leaving {
  loop {
    await Window.wait_for(["blur", "visibilitychange"])
    steering.release_all()
    session.take_break()
  }
}

view Page() {
  <main
    class="game light"
    on.keydown={press_key(event)}
    on.keyup={release_key(event)}
    on.pointerdown={steering.choose_pointer(event)}
    on.pointerup={session.release_stop(:screen_button(event.id))}
    on.pointercancel={session.release_stop(:screen_button(event.id))}
  >
    <header class.practicing={session.is_practice}>
      <h1>"Hold On for the Handcart"</h1>
      if session.is_practice { <p class="practice"><b>"Practice"</b></p> }
      <StreetPicker/>
      <p class="goals">{progress.tally.goals.with_noun("goal")}</p>
      <Tools/>
    </header>
    <div
      class="stage"
      class.just-ended={session.has_just_ended}
      on.touchstart={stage.keep_touch_from_result(event)}
      on.mousedown={stage.keep_click_from_result(event)}
      on.contextmenu={stage.keep_menu_from_play(event)}
    >
      <Stage/>
      if session.phase == :playing { <Hud/> }
      <Panel key={session.street_index}/>
    </div>
    <tooltips.Tooltips/>
  </main>
}

view Tools() {
  <div class="tools">
    <button
      class="ghost icon"
      aria-label="Start over"
      data-tip="Start over"
      data-tip-keys="R"
      on.click={run(:start_over)}
    >
      <Icon name={icons.rotate_ccw}/>
    </button>
    <button
      class="ghost icon"
      aria-label="Take a break"
      data-tip="Take a break"
      data-tip-keys="Esc"
      disabled={session.phase != :playing}
      on.click={run(:take_break)}
    >
      <Icon name={icons.pause}/>
    </button>
  </div>
}
