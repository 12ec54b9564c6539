// The attempt that's on the screen, and how it follows the clock.
import ./camera { Camera }
import ./controls
import ./progress
import ./replay
import ./rules/demo { Demo }
import ./rules/game { Game, Outcome }
import ./rules/player { Intent }
import ./rules/recording { Recording }
import ./rules/streets { streets }
import ./rules/units { meter, ticks_per_second }

// Time passes at this rate while the child stands over the ball and aims.
const aiming_pace = 0.3

// A break is the player's own, and stops the ball too. A cart's pause is part of play. A goal has
// its diagram as soon as it's over, and a miss has one while it's being studied.
pub type Phase = ready | playing | on_break | over(Outcome) | studying(Outcome)

pub var street_index = 0
pub var phase = Phase.ready
pub var game = Game(streets[0].layout)
pub var recording = Recording(Game(streets[0].layout))

// While there's a demo, it plays in place of the person, and its goal isn't theirs.
var running_demo: Demo? = none
pub live is_demo = @running_demo is not none
pub live is_player_in_control = @phase == :playing and not @is_demo

// The part of a tick that's left over from the last frame.
var ticks_due = 0.0

// How long the phase has been `over`.
pub var seconds_over = 0.0

pub live has_diagram = @phase is :over(:goal) | :studying(_)
pub live shown_tick = replay.shown_tick(@recording.last_tick())
pub live is_ending_shown = @shown_tick == @recording.last_tick()
pub live is_practice = @recording.is_practice()
pub live is_at_practice_start = @recording.practice_from is some(tick) and tick == @game.tick

pub live street = streets[@street_index]
pub live stars_earned = @street.challenge.stars_earned(@game, @recording)

task open_at_first_unbeaten_street {
  choose_street(streets.find_where(other => not progress.tally.has(other.name, :goal)) else 0)
}

pub fn choose_street(index: Int) {
  @street_index = index
  @game = Game(@street.layout)
  @recording = Recording(@game)
  wait_for_player(:ready)
}

// From the diagram's moment. At its very end the game is over, so that retries the last touch.
pub fn play_on() {
  wait_to_practice(if @is_ending_shown { @recording.retry_tick() } else { @shown_tick })
}

fn wait_to_practice(tick: Int) {
  @recording.begin_practice(edit @game, tick)
  wait_for_player(:on_break)
}

fn wait_for_player(waiting: Phase) {
  controls.interrupt(:attempt_over)
  @running_demo = none
  @ticks_due = 0.0
  @phase = waiting
  replay.reset()
}

pub fn start_over() { choose_street(@street_index) }

pub fn kick_off() {
  start_over()
  carry_on()
}

pub fn carry_on() {
  @phase = :playing
  Window.focus("street")
}

// Practice goes back to where it began, and any other attempt to the kickoff.
pub fn try_again() {
  if @recording.practice_from is some(tick) { wait_to_practice(tick) } else { kick_off() }
}

pub fn show_demo() {
  kick_off()
  @running_demo = Demo { moves: @street.solution }
}

pub fn study_miss() {
  :over(outcome) = @phase else return
  @phase = :studying(outcome)
  replay.hold_at(@recording.last_tick())
}

pub fn take_break() {
  if @phase == :playing { @phase = :on_break }
  controls.interrupt(:break_taken)
}

pub fn pass_time(seconds: F64, camera: Camera) {
  if @phase is :over(_) { @seconds_over += seconds }
  if @has_diagram { replay.pass_time(seconds) }
  if @phase != :playing { return }
  controls.aim(seconds, camera, @game)
  @ticks_due += pace() * seconds * F64(ticks_per_second)

  // Going by the nearest tick keeps a 60 Hz screen to one tick a frame, though its frames jitter.
  while @ticks_due >= 0.5 and @phase == :playing {
    @ticks_due -= 1.0
    play_tick(intent(camera))
  }
}

fn pace() -> F64 {
  is_over_ball = @game.player.position.is_within(2 * meter, @game.ball.position)
  if controls.is_aiming and is_over_ball and not @game.is_paused() { aiming_pace } else { 1.0 }
}

fn intent(camera: Camera) -> Intent {
  if @running_demo is some(shown) { shown.intent(@game) } else { controls.intent(camera, @game) }
}

fn play_tick(wanted: Intent) {
  was_paused = @game.is_paused()
  events = @recording.play(edit @game, wanted)
  if events.outcome is some(outcome) { return finish(outcome) }
  controls.count_tick(@game.ball, events.is_touch, was_paused)
  if edit @running_demo is some(shown) { shown.count_tick(events.is_touch) }
}

fn finish(outcome: Outcome) {
  @phase = :over(outcome)
  @seconds_over = 0.0
  controls.interrupt(:attempt_over)
  if outcome == :goal and not @is_demo and not @recording.is_practice() {
    progress.count_goal(@street, @game, @recording)
  }
}
