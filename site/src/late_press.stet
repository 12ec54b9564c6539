// A press that came too late for the ball never skips or disturbs the result. It's late if it
// begins just after the attempt ends, whenever it's let go. This is what catches each kind:
//
//   Space                        `guard_space` keeps it from the panel's focused button.
//   A finger                     `guard_touch` keeps it from becoming a click.
//   The mouse, on the panel      The class just-ended hides the controls from it, in style.css, and
//                                `guard_click` keeps it from taking their focus.
//   Either one, on the street    `is_late` keeps it from starting the next attempt.
//   The right button             `guard_click` remembers it, and `guard_menu` refuses its menu.
//
// The header and the other keys aren't guarded, so they work at once.
import ./mouse { right_button }
import ./session

// For this long after an attempt ends, a press is likely to have been meant for the ball.
const reaction_seconds = 0.6

// Whether a press that began now would be late.
pub live is_late = session.phase is :over(_) and session.seconds_over < reaction_seconds

// A press during play is guarded too, since the attempt may end before it's let go.
live is_for_ball = session.phase == :playing or @is_late

// Some systems open the menu only as the right button is let go, which may be after play has ended.
var is_next_menu_from_play = false

// A Space that repeats is still down from a kick.
pub fn guard_space(event: KeyEvent) {
  if event.repeat or @is_for_ball { event.prevent_default() }
}

// Left alone, a touch ends in a click on whatever is under the finger by the time that it's lifted.
fn guard_touch(event: BasicEvent) {
  if @is_for_ball { event.prevent_default() }
}

// This is for a button that shows during play, and so needs its touch to end in a click.
pub fn let_touch_click(event: BasicEvent) { event.stop_propagation() }

fn guard_click(event: PointerEvent) {
  if @is_late { event.prevent_default() }
  if event.button == right_button { @is_next_menu_from_play = @is_for_ball }
}

fn guard_menu(event: PointerEvent) {
  if @is_for_ball or @is_next_menu_from_play { event.prevent_default() }
  @is_next_menu_from_play = false
}

// This goes around the street and all that shows over it.
pub view LatePressGuard(children: view()) {
  <div
    class="stage"
    class.just-ended={@is_late}
    on.touchstart={guard_touch(event)}
    on.mousedown={guard_click(event)}
    on.contextmenu={guard_menu(event)}
  >
    children()
  </div>
}
