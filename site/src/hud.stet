// What shows over the street during play.
import ./controls
import ./late_press
import ./presses
import ./session
import ./steering
import ./story { describe_traffic }

pub view Hud() {
  traffic = session.game.traffic()

  <p
    role="timer"
    class="sign"
    class.soon={traffic is :clear(ticks) and ticks <= 90}
    class.frozen={traffic is :cart(_)}
  >
    {describe_traffic(traffic)}
  </p>
  <p class="touches">{session.recording.touches().with_noun("touch", "touches")}</p>
  if session.is_demo {
    <button
      class="primary my-turn"
      on.touchstart={late_press.let_touch_click(event)}
      on.click={session.start_over()}
    >
      "Let me try"
    </button>
  } else {
    <StopButton/>
    <KickButton/>
  }
}

// The whole page listens for its release, since a key or the mouse can hide it while it's held.
view StopButton() {
  <button
    class="stop for-touch"
    class.in-use={steering.is_using_finger}
    aria-pressed={controls.next_touch is :stop(_, _)}
    on.pointerdown={presses.press_stop_button(event)}
  >
    "Stop"
  </button>
}

view KickButton() {
  <button
    class="kick for-touch"
    class.in-use={steering.is_using_finger}
    aria-pressed={controls.is_aiming}
    on.pointerdown={presses.hold_kick(:space_or_button)}
    on.pointerup={presses.release_kick()}
    on.pointercancel={presses.cancel_kick()}
    on.contextmenu={event.prevent_default()}
  >
    "Kick"
  </button>
}
