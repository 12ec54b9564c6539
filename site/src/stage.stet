// The canvas, and the loop that paints it.
import browser
import ./camera { Camera }
import ./draw/backdrop { Backdrop }
import ./draw/pen { Pen }
import ./draw/scene
import ./rules/game { Game }
import ./rules/streets { streets }
import ./vector { Vector }

fn animate(canvas: HTMLCanvasElement) {
  context = canvas.get_context("2d") else return
  backdrop = Backdrop.paint(0) else return
  game = Game(streets[0].layout)
  loop {
    _ = await Window.next_frame()
    pen = Pen { context, camera: Camera.overview(fit_to_screen(canvas), 0.0) }
    pen.look_through_camera(pixel_ratio())
    backdrop.draw(pen)
    scene.draw_game(pen, game)
    scene.draw_names(pen, game)
  }
}

fn pixel_ratio() -> F64 { min(window.device_pixel_ratio, 2.0) }

// Gives the canvas enough pixels to be sharp, and returns its size on the page.
fn fit_to_screen(canvas: HTMLCanvasElement) -> Vector {
  screen = Vector(F64(max(canvas.client_width, 1)), F64(max(canvas.client_height, 1)))
  pixels = (screen * pixel_ratio()).rounded()
  if canvas.width != pixels.x { canvas.width = pixels.x }
  if canvas.height != pixels.y { canvas.height = pixels.y }
  screen
}

pub view Stage() {
  <canvas role="img" aria-label="The street" on.mount={await animate(element)}></canvas>
}
