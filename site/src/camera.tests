const screens = [Vector(1280.0, 740.0), Vector(390.0, 700.0), Vector(800.0, 340.0)]

fn is_inside(pixel: Vector, size: Vector) -> Bool {
  0.0 <= pixel.x <= size.x and 0.0 <= pixel.y <= size.y
}

test "the overview has the whole street above the panel" {
  screen = each(screens)
  pixel = Camera.overview(screen, 150.0).to_screen(each(Vector {}, street_size))
  expect is_inside(pixel, screen - Vector(0.0, 150.0))
}

test "what the camera follows is on the screen, and a pixel leads back to its place" {
  screen = each(screens)
  place = Vector(each(0.0, 1500.0, 3300.0), each(0.0, 1000.0))
  camera = Camera.following(screen, place.x)
  expect is_inside(camera.to_screen(place), screen)
  expect (camera.to_street(camera.to_screen(place)) - place).length() < 0.001
}

test "the street runs up a tall screen" {
  expect Camera.following(screens[1], 0.0).turned(Vector(1.0, 0.0)) == Vector(0.0, -1.0)
}
