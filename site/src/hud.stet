// What shows over the street during play.
import ./late_press
import ./session
import ./stage
import ./steering
import ./story { describe_traffic }

pub view Hud() {
  traffic = session.game.traffic()

  <p
    role="timer"
    class="sign"
    class.soon={traffic is :clear(ticks) and ticks <= 90}
    class.frozen={traffic is :cart(_)}
  >
    {describe_traffic(traffic)}
  </p>
  <p class="touches">{session.recording.touches().with_noun("touch", "touches")}</p>
  if session.is_demo {
    <button
      class="primary my-turn"
      on.touchstart={late_press.let_touch_click(event)}
      on.click={session.start_over()}
    >
      "Let me try"
    </button>
  } else {
    <StopButton/>
    <KickButton/>
  }
}

// The whole page listens for its release, since a key or the mouse can hide it while it's held.
view StopButton() {
  <button
    class="stop for-touch"
    class.in-use={steering.is_using_finger}
    aria-pressed={session.next_touch is :stop(_, _)}
    on.pointerdown={session.hold_stop(:screen_button(event.id))}
  >
    "Stop"
  </button>
}

view KickButton() {
  <button
    class="kick for-touch"
    class.in-use={steering.is_using_finger}
    aria-pressed={session.next_touch is :held_kick(_)}
    on.pointerdown={session.hold_kick(stage.camera)}
    on.pointerup={session.release_kick(stage.camera)}
    on.pointercancel={session.cancel_press()}
    on.contextmenu={event.prevent_default()}
  >
    "Kick"
  </button>
}
