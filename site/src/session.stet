// The attempt that's on the screen, and how it follows the clock.
import ./camera { Camera }
import ./next_touch { NextTouch, StopControl }
import ./progress
import ./replay
import ./rules/demo { Demo }
import ./rules/foresight { next_strike }
import ./rules/game { Game, Outcome }
import ./rules/player { Intent, sprint_speed }
import ./rules/recording { Recording }
import ./rules/streets { streets }
import ./rules/units { meter, ticks_per_second }
import ./steering
import ./vector { Vector, in_cm }
import ./windup { Windup }

// Time passes at this rate while the child stands over the ball and aims.
const aiming_pace = 0.3

// A break is the player's own, and stops the ball too. A cart's pause is part of play. A goal has
// its diagram as soon as it's over, and a miss has one while it's being studied.
pub type Phase = ready | playing | on_break | over(Outcome) | studying(Outcome)

pub var street_index = 0
pub var phase = Phase.ready
pub var game = Game(streets[0].layout)
pub var recording = Recording(Game(streets[0].layout))
pub var next_touch = NextTouch.dribble

// While there's a demo, it plays in place of the person, and its goal isn't theirs.
var running_demo: Demo? = none
pub live is_demo = @running_demo is not none

// The part of a tick that's left over from the last frame.
var ticks_due = 0.0

// How long the phase has been `over`.
pub var seconds_over = 0.0

pub live has_diagram = @phase is :over(:goal) | :studying(_)
pub live shown_tick = replay.shown_tick(@recording.last_tick())
pub live is_ending_shown = @shown_tick == @recording.last_tick()
pub live is_practice = @recording.is_practice()
pub live is_at_practice_start = @recording.practice_from is some(tick) and tick == @game.tick

pub live street = streets[@street_index]
pub live stars_earned = @street.challenge.stars_earned(@game, @recording)

task open_at_first_unbeaten_street {
  choose_street(streets.find_where(other => not progress.tally.has(other.name, :goal)) else 0)
}

pub fn choose_street(index: Int) {
  @street_index = index
  @game = Game(@street.layout)
  @recording = Recording(@game)
  wait_for_player(:ready)
}

// From the diagram's moment. At its very end the game is over, so that retries the last touch.
pub fn play_on() {
  practice_from(if @is_ending_shown { @recording.retry_tick() } else { @shown_tick })
}

fn practice_from(tick: Int) {
  @recording.rewind(edit @game, tick)
  wait_for_player(:on_break)
}

fn wait_for_player(waiting: Phase) {
  @next_touch.interrupt(:attempt_over)
  @running_demo = none
  @ticks_due = 0.0
  @phase = waiting
  replay.reset()
}

pub fn start_over() { choose_street(@street_index) }

// Carries on after a break, goes back to where practice began, or else starts the street afresh.
pub fn play() {
  if @phase != :on_break {
    if @recording.practice_from is some(tick) { return practice_from(tick) }
    start_over()
  }

  @phase = :playing
  Window.focus("street")
}

pub fn show_demo() {
  start_over()
  play()
  @running_demo = Demo { moves: @street.solution }
}

pub fn study_miss() {
  :over(outcome) = @phase else return
  @phase = :studying(outcome)
  replay.hold_at(@recording.last_tick())
}

pub fn take_break() {
  if @phase == :playing { @phase = :on_break }
  @next_touch.interrupt(:break_taken)
}

pub fn hold_kick(camera: Camera) {
  if @phase != :playing or @is_demo { return }
  direction = heading(camera)
  @next_touch.hold_kick(if direction.length() == 0.0 { 0.0 } else { direction.angle() })
}

// If Space or the button is already holding a kick, the mouse takes that one over.
pub fn hold_kick_with_mouse(camera: Camera) {
  hold_kick(camera)
  :held_kick(windup) = @next_touch else return
  @next_touch = :held_kick(Windup { ..windup, is_held_by_mouse: true })
  steering.prefer_held_keys()
}

pub fn release_kick(camera: Camera) {
  if @next_touch is :held_kick(windup) and windup.is_held_by_mouse {
    aim(0.0, camera)  // There may have been no frame since the mouse was pressed, or last moved.
    steering.prefer_held_keys()
  }

  @next_touch.release_kick()
}

pub fn cancel_press() { @next_touch.interrupt(:canceled_press) }

pub fn hold_stop(control: StopControl) {
  if @phase == :playing and not @is_demo { @next_touch.hold_stop(control, @game.ball) }
}

pub fn release_stop(control: StopControl) { @next_touch.release_stop(control) }

pub fn pass_time(seconds: F64, camera: Camera) {
  if @phase is :over(_) { @seconds_over += seconds }
  if @has_diagram { replay.pass_time(seconds) }
  if @phase != :playing { return }
  aim(seconds, camera)
  @ticks_due += pace() * seconds * F64(ticks_per_second)

  // Going by the nearest tick keeps a 60 Hz screen to one tick a frame, though its frames jitter.
  while @ticks_due >= 0.5 and @phase == :playing {
    @ticks_due -= 1.0
    play_tick(intent(camera))
  }
}

fn aim(seconds: F64, camera: Camera) {
  :held_kick(before) = @next_touch else return
  var windup = Windup { ..before, seconds: before.seconds + seconds }
  struck_at = next_strike(@game)?.position else @game.ball.position
  if windup.is_held_by_mouse or steering.is_mouse_steering {
    windup.angle = steering.toward_mouse(camera, in_cm(struck_at)).angle()
  } else {
    windup.turn_toward(heading(camera), seconds)
  }

  @next_touch = :held_kick(windup)
}

fn pace() -> F64 {
  is_over_ball = @game.player.position.is_within(2 * meter, @game.ball.position)
  if @next_touch is :held_kick(_) and is_over_ball and not @game.is_paused() {
    aiming_pace
  } else {
    1.0
  }
}

fn heading(camera: Camera) -> Vector { steering.heading(camera, in_cm(@game.player.position)) }

fn intent(camera: Camera) -> Intent {
  if @running_demo is some(shown) { return shown.intent(@game) }
  @next_touch.intent() else :run((heading(camera) * F64(sprint_speed)).rounded())
}

fn play_tick(wanted: Intent) {
  was_paused = @game.is_paused()
  events = @recording.play(edit @game, wanted)
  @next_touch.count_tick(@game.ball, events.is_touch, was_paused)
  if edit @running_demo is some(shown) { shown.count_tick(events.is_touch) }
  if events.outcome is some(outcome) { finish(outcome) }
}

fn finish(outcome: Outcome) {
  @phase = :over(outcome)
  @seconds_over = 0.0
  @next_touch.interrupt(:attempt_over)
  if outcome == :goal and not @is_demo and not @recording.is_practice() {
    progress.count_goal(@street, @game, @recording)
  }
}
