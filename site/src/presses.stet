// What each press does: of a key, of the mouse or a finger on the street, and of Kick and Stop.
import browser
import ./controls
import ./keys { Job, job_of, job_of_place }
import ./late_press
import ./mouse { main_button, right_button }
import ./next_touch { KickControl, StopControl }
import ./session
import ./stage { Stage }
import ./steering

// The keys.

pub fn press_key(event: KeyEvent) {
  if event.ctrl or event.meta or event.alt { return }
  job = job_of(event.code, event.key) else return
  if job is :start_over | :take_break { event.prevent_default() }
  match job {
    :left | :right | :up | :down => press_direction(event, job)
    :sprint => steering.hold_key(event.code, job)
    :kick => {
      late_press.guard_space(event)
      if not event.repeat { hold_kick(:space_or_button) }
    }
    :stop => if not event.repeat { hold_stop(:key(event.code)) }
    :start_over => session.start_over()
    :take_break => session.take_break()
  }
}

// A key that's still down from the last attempt repeats, and mustn't start the next one.
fn press_direction(event: KeyEvent, job: Job) {
  steering.hold_key(event.code, job)
  if event.repeat { return }
  match session.phase {
    :ready => session.kick_off()
    :on_break => session.carry_on()
    :playing | :over(_) | :studying(_) => {}
  }
}

// This goes by the place alone, since what a key types can change while it's down.
pub fn release_key(event: KeyEvent) {
  steering.release_key(event.code)
  if job_of_place(event.code) is some(:kick) { release_kick() }
  controls.release_stop(:key(event.code))
}

// A key that's let go in another window is never reported, so this lets go of them all.
task break_on_leaving {
  loop {
    await Window.wait_for(["blur", "visibilitychange"])
    steering.release_all()
    session.take_break()
  }
}

// The mouse or a finger, on the street.

pub view PressableStage() {
  <Stage
    on.pointerdown={press_street(event)}
    on.pointermove={steering.move_pointer(event)}
    on.pointerup={
      steering.lift_pointer(event)
      if not event.touch { release_mouse_button(event) }
    }
    on.pointercancel={
      steering.lift_pointer(event)
      cancel_kick()
      if not event.touch { controls.release_stop(:right_button) }
    }
    on.mousedown={if buttons_down(event) > 1 { press_street(event) }}
    on.mouseup={if buttons_down(event) > 0 { release_mouse_button(event) }}
  />
}

// A mouse has a pointerdown only for its first button, and a pointerup only for its last. This
// tells which of its own events are for the others.
fn buttons_down(event: PointerEvent) -> Int {
  browser.event_of(event.handle)?.as<MouseEvent>()?.buttons.count_ones()
    else panic("this isn't a mouse's event")
}

fn press_street(event: PointerEvent) {
  event.stop_propagation()  // Or the page would take this for a press that's off the street.
  if event.button == right_button { hold_stop(:right_button) }
  if event.button != main_button { return }
  is_kick = session.is_player_in_control and not event.touch
  steering.press_on_street(event, is_kick)
  match session.phase {
    :ready => session.kick_off()
    :on_break => session.carry_on()
    :playing => if is_kick { hold_kick(:mouse) }
    :over(:goal) | :studying(_) => {}
    :over(_) => if not late_press.is_late { session.try_again() }
  }
}

fn release_mouse_button(event: PointerEvent) {
  if event.button == main_button { release_kick() }
  if event.button == right_button { controls.release_stop(:right_button) }
}

// A kick or a stop, whichever control asks for it.

pub fn hold_kick(control: KickControl) {
  if session.is_player_in_control { controls.hold_kick(control, stage.camera, session.game) }
}

pub fn release_kick() { controls.release_kick(stage.camera, session.game) }
pub fn cancel_kick() { controls.interrupt(:canceled_press) }

fn hold_stop(control: StopControl) {
  if session.is_player_in_control { controls.hold_stop(control, session.game.ball) }
}

pub fn press_stop_button(event: PointerEvent) { hold_stop(:screen_button(event.id)) }
pub fn release_stop_button(event: PointerEvent) { controls.release_stop(:screen_button(event.id)) }
