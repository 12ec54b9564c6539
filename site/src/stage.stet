// The canvas, and the loop that moves the game on and paints it.
import browser
import ./camera { Camera }
import ./controls
import ./draw/aim { draw_aim }
import ./draw/backdrop { Backdrop }
import ./draw/diagram { draw_diagram }
import ./draw/pen { Pen, chalk, gold, ink }
import ./draw/scene
import ./replay
import ./session
import ./steering { Stick, stick_radius }
import ./vector { Vector, in_cm }

pub var camera = Camera {}

// The street that's on the backdrop. A reset of the browser's graphics gives its canvas back blank.
var painted_street: Int? = none

fn animate(canvas: HTMLCanvasElement) {
  context = canvas.get_context("2d") else return
  backdrop = Backdrop.blank() else return
  backdrop.canvas.on_contextrestored(_ => @painted_street = none)
  var last_frame = await Window.next_frame()
  @camera = wanted_camera(fit_to_screen(canvas))
  loop {
    now = await Window.next_frame()

    // After a stall the game slows down, so that it doesn't jump ahead of the player.
    seconds = min(now - last_frame, 100.0) / 1000.0
    last_frame = now
    session.pass_time(seconds, @camera)
    @camera = @camera.eased_toward(wanted_camera(fit_to_screen(canvas)), seconds)

    if @painted_street != session.street_index {
      backdrop.paint(session.street_index)
      @painted_street = session.street_index
    }

    pen = Pen { context, camera: @camera }
    pen.look_through_camera(pixel_ratio())
    if replay.opacity < 1.0 { draw_street(pen, backdrop) }
    if session.phase == :over(:goal) { draw_cheer(pen) }
    if session.has_diagram { draw_replay(pen) }
  }
}

fn wanted_camera(screen: Vector) -> Camera {
  if document.query_selector(".panel") is some(panel) {
    return Camera.overview(screen, panel.get_bounding_client_rect().height)
  }

  Camera.following(screen, in_cm(session.game.player.position), in_cm(session.game.ball.position))
}

fn draw_street(pen: Pen, backdrop: Backdrop) {
  backdrop.draw(pen)
  scene.draw_game(pen, session.game, session.recording, session.street.lanes)
  if session.phase == :ready { scene.draw_names(pen, session.game) }
  if controls.next_touch is :held_kick(windup, _) { draw_aim(pen, session.game, windup) }
  if steering.stick is some(stick) { draw_stick(pen, stick) }
}

fn draw_cheer(pen: Pen) {
  pen.words(
    "Goal!",
    in_cm(session.game.ball.position) - Vector(450.0, 0.0),
    190.0,
    gold,
    outline: ink,
  )
}

fn draw_replay(pen: Pen) {
  tick = session.shown_tick
  pen.faded(replay.opacity, () => draw_diagram(pen, session.game, session.recording, tick))
}

fn draw_stick(pen: Pen, stick: Stick) {
  pen.faded(0.5, () => {
    pen.ring(@camera.to_street(stick.origin), pen.pixels(stick_radius), chalk, pen.pixels(2.0))
    pen.disc(@camera.to_street(stick.tip), pen.pixels(20.0), chalk)
  })
}

fn pixel_ratio() -> F64 { min(window.device_pixel_ratio, 2.0) }

// Gives the canvas enough pixels to be sharp, and returns its size on the page.
fn fit_to_screen(canvas: HTMLCanvasElement) -> Vector {
  screen = Vector(F64(max(canvas.client_width, 1)), F64(max(canvas.client_height, 1)))
  pixels = (screen * pixel_ratio()).rounded()
  if canvas.width != pixels.x { canvas.width = pixels.x }
  if canvas.height != pixels.y { canvas.height = pixels.y }
  screen
}

pub view Stage(...canvas) {
  <canvas
    id="street"
    tabindex="-1"
    role="img"
    aria-label="The street"
    on.mount={await animate(element)}
    ...
  ></canvas>
}
