import ./rules/fixtures { empty_street, hard_kick, record, record_demo, stand }
import ./rules/game { Layout }
import ./rules/streets { streets }
import ./rules/traffic { Timetable }
import ./vector { in_cm }

const screens = [Vector(1280.0, 740.0), Vector(390.0, 700.0), Vector(800.0, 340.0)]

fn is_inside(pixel: Vector, size: Vector) -> Bool {
  0.0 <= pixel.x <= size.x and 0.0 <= pixel.y <= size.y
}

test "the overview has the whole street above the panel" {
  screen = each(screens)
  pixel = Camera.overview(screen, 150.0).to_screen(each(Vector {}, street_size))
  expect is_inside(pixel, screen - Vector(0.0, 150.0))
}

test "what the camera follows is on the screen, and a pixel leads back to its place" {
  screen = each(screens)
  place = Vector(each(0.0, 1500.0, 3300.0), each(0.0, 1000.0))
  camera = Camera.following(screen, place, place)
  expect is_inside(camera.to_screen(place), screen)
  expect (camera.to_street(camera.to_screen(place)) - place).length() < 0.001
}

test "the street runs up a tall screen" {
  expect Camera.following(screens[1], Vector {}, Vector {}).turned(Vector(1.0, 0.0))
    == Vector(0.0, -1.0)
}

// From a small phone to a large monitor, in any shape.
fn any_screen(width: u8, height: u8) -> Vector { Vector(F64(width), F64(height)) * 8.0 + 280.0 }

// A child is about a meter tall, so a place is in sight if there's that much room on either side.
fn is_in_sight(camera: Camera, screen: Vector, place: Vector) -> Bool {
  [-100.0, 100.0].all(step => {
    x = (place.x + step).clamp(0.0, street_size.x)
    is_inside(camera.to_screen(Vector(x, place.y)), screen)
  })
}

test "the child and the ball are both in sight, however far apart" (
  width: u8,
  height: u8,
  child_x: u8,
  ball_x: u8,
) {
  screen = any_screen(width, height)
  child = Vector(street_size.x * F64(child_x) / 255.0, 0.0)
  ball = Vector(street_size.x * F64(ball_x) / 255.0, street_size.y)
  camera = Camera.following(screen, child, ball)
  expect is_in_sight(camera, screen, child) and is_in_sight(camera, screen, ball)
}

test "the view keeps up with every demo, and with the hardest kick into a pause" {
  early_cart = Layout { ..empty_street, timetable: Timetable { first: 14, gap: 900 } }
  recordings = streets.map(street => record_demo(street).1)
    + [record(early_cart, [(13, hard_kick), (400, stand)]).1]
  for screen in screens[..] + [Vector(700.0, 700.0)] {
    for recording in recordings {
      var camera = Camera.overview(screen, 150.0)
      for frame in recording.frames {
        (child, ball) = (in_cm(frame.player.position), in_cm(frame.ball.position))
        camera = camera.eased_toward(Camera.following(screen, child, ball), 1.0 / 60.0)
        expect is_in_sight(camera, screen, child) and is_in_sight(camera, screen, ball)
      }
    }
  }
}

test "the overview has a size even on a canvas with next to no room" (width: u8, height: u8) {
  expect Camera.overview(Vector(F64(width), F64(height)) + 1.0, 150.0).scale > 0.0
}
