// What shows over the street during play.
import ./rules/traffic { pause_ticks }
import ./rules/units { ticks_per_second }
import ./session
import ./stage
import ./steering

// It rounds up, so that it never shows 0.0 while there's time left.
fn seconds_text(ticks: Int) -> Text {
  tenths = (ticks * 10).ceil_div(ticks_per_second)
  "{tenths / 10}.{tenths % 10} s"
}

expect [1, 60, 61].map(seconds_text) == ["0.1 s", "1.0 s", "1.1 s"]

pub view Hud() {
  match session.game.traffic() {
    :clear(ticks) => <p role="timer" class="sign" class.soon={ticks <= 90}>
      "Handcart in {seconds_text(ticks)}"
    </p>
    :cart(ticks) => <p role="timer" class="sign frozen">
      "Hold on! {seconds_text(pause_ticks - ticks)}"
    </p>
  }
  <p class="touches">{session.recording.touches().with_noun("touch", "touches")}</p>
  if session.is_demo {
    <button class="primary my-turn" on.click={session.start_over()}>"Let me try"</button>
  } else {
    <KickButton/>
  }
}

view KickButton() {
  <button
    class="kick for-touch"
    class.in-use={steering.is_using_finger}
    aria-pressed={session.next_kick is :held(_)}
    on.pointerdown={session.hold_kick(stage.camera)}
    on.pointerup={session.release_kick()}
    on.pointercancel={session.cancel_windup()}
    on.contextmenu={event.prevent_default()}
  >
    "Kick"
  </button>
}
