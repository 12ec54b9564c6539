// What shows over the street during play.
import ./rules/traffic { pause_ticks }
import ./session
import ./stage
import ./steering
import ./story { seconds_text }

pub view Hud() {
  match session.game.traffic() {
    :clear(ticks) => <p role="timer" class="sign" class.soon={ticks <= 90}>
      "Handcart in {seconds_text(ticks)}"
    </p>
    :cart(ticks) => <p role="timer" class="sign frozen">
      "Hold on! {seconds_text(pause_ticks - ticks)}"
    </p>
  }
  <p class="touches">{session.recording.touches().with_noun("touch", "touches")}</p>
  if session.is_demo {
    <button class="primary my-turn" on.click={session.start_over()}>"Let me try"</button>
  } else {
    <KickButton/>
  }
}

view KickButton() {
  <button
    class="kick for-touch"
    class.in-use={steering.is_using_finger}
    aria-pressed={session.next_kick is :held(_)}
    on.pointerdown={session.hold_kick(stage.camera)}
    on.pointerup={session.release_kick()}
    on.pointercancel={session.cancel_windup()}
    on.contextmenu={event.prevent_default()}
  >
    "Kick"
  </button>
}
