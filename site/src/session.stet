// The attempt that's on the screen, and how it follows the clock.
import ./camera { Camera }
import ./rules/game { Game, Outcome }
import ./rules/player { Intent, sprint_speed }
import ./rules/recording { Recording }
import ./rules/streets { streets }
import ./rules/units { ticks_per_second }
import ./steering
import ./vector { in_cm }

// A break is the player's own, and stops the ball too. A cart's pause is part of play.
pub type Phase = ready | playing | on_break | over(Outcome)

pub var street_index = 0
pub var phase = Phase.ready
pub var game = Game(streets[0].layout)
pub var recording = Recording(Game(streets[0].layout))

// The part of a tick that's left over from the last frame.
var ticks_due = 0.0

pub live street = streets[@street_index]

pub fn choose_street(index: Int) {
  @street_index = index
  @game = Game(@street.layout)
  @recording = Recording(@game)
  @ticks_due = 0.0
  @phase = :ready
}

// Carries on after a break, and otherwise starts the street afresh.
pub fn play() {
  if @phase != :on_break { choose_street(@street_index) }
  @phase = :playing
  Window.focus("street")
}

pub fn take_break() {
  if @phase == :playing { @phase = :on_break }
}

pub fn pass_time(seconds: F64, camera: Camera) {
  if @phase != :playing { return }
  @ticks_due += seconds * F64(ticks_per_second)

  // Going by the nearest tick keeps a 60 Hz screen to one tick a frame, though its frames jitter.
  while @ticks_due >= 0.5 and @phase == :playing {
    @ticks_due -= 1.0
    play_tick(intent(camera))
  }
}

fn intent(camera: Camera) -> Intent {
  :run((steering.heading(camera, in_cm(@game.player.position)) * F64(sprint_speed)).rounded())
}

fn play_tick(wanted: Intent) {
  events = @recording.play(edit @game, wanted)
  if events.outcome is some(outcome) { finish(outcome) }
}

fn finish(outcome: Outcome) { @phase = :over(outcome) }
