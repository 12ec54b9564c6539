// Maps the street to the screen. The street runs to the right on a wide screen, and up a tall one.
import ./rules/ground { street_length, street_width }
import ./vector { Vector, length_in_cm }

pub const street_size = Vector(length_in_cm(street_length), length_in_cm(street_width))

// How much shows beyond each end and side of the street, in centimeters.
const end_margin = 70.0
const side_margin = 140.0

// Words don't shrink with a small street, so the room that they need around it is in pixels.
const end_pixels = 12.0
const side_pixels = 35.0

// How much shows beyond the child and the ball. It allows for the view to lag behind a hard kick.
const play_margin = 350.0

// `scale` is in pixels to a centimeter, and `origin` is where the street's corner is on the screen.
pub data Camera { scale: F64 = 1.0, origin: Vector = Vector {}, is_upright: Bool = false }

// Shows the whole street and the words around it, above a panel at the bottom of the screen.
pub fn Camera.overview(screen: Vector, panel_height: F64) -> Camera {
  is_upright = screen.y > screen.x
  room = Vector(screen.x, max(screen.y - panel_height, screen.y / 3.0))
  (along, across) = if is_upright { (room.y, room.x) } else { (room.x, room.y) }
  scale = min(
    scale_to_fit(street_size.x, along, end_margin, end_pixels),
    scale_to_fit(street_size.y, across, side_margin, side_pixels),
  )
  Camera { scale, is_upright }.showing(street_size / 2.0, at: room / 2.0)
}

// Leaves both `margin` and `pixels` free at each end, but the pixels never take over 30% of the
// room.
fn scale_to_fit(length: F64, room: F64, margin: F64, pixels: F64) -> F64 {
  min(room / (length + 2.0 * margin), max(room - 2.0 * pixels, 0.7 * room) / length)
}

// Fills the screen with the street's width, and keeps most of the view ahead of the play. When the
// child and the ball are too far apart for that, it looks less far ahead, and then draws back.
pub fn Camera.following(screen: Vector, child: Vector, ball: Vector) -> Camera {
  is_upright = screen.y > screen.x
  (start, end) = (-end_margin, street_size.x + end_margin)
  back = max(start, min(child.x, ball.x) - play_margin)
  front = min(end, max(child.x, ball.x) + play_margin)

  filling = min(screen.x, screen.y) / (street_size.y * if is_upright { 1.16 } else { 1.45 })
  scale = min(filling, max(screen.x, screen.y) / (front - back))
  in_view = max(screen.x, screen.y) / scale
  ahead = (child.x + ball.x) / 2.0 + in_view * 0.17
  slack = max(0.0, (end - start - in_view) / 2.0)
  shift = (min(ahead, back + in_view / 2.0) - street_size.x / 2.0).clamp(-slack, slack)
  Camera { scale, is_upright }.showing(street_size / 2.0 + Vector(shift, 0.0), at: screen / 2.0)
}

fn Camera.showing(self, place: Vector, at: Vector) -> Camera {
  Camera { ..self, origin: at - @turned(place) * @scale }
}

pub fn Camera.eased_toward(self, target: Camera, seconds: F64) -> Camera {
  if @is_upright != target.is_upright { return target }
  amount = 4.0 * seconds
  Camera {
    ..self,
    scale: @scale + (target.scale - @scale) * amount,
    origin: @origin + (target.origin - @origin) * amount,
  }
}

// A direction in the street, as it points on the screen.
pub fn Camera.turned(self, direction: Vector) -> Vector {
  if @is_upright { Vector(direction.y, -direction.x) } else { direction }
}

// A direction on the screen, as it points in the street.
pub fn Camera.unturned(self, direction: Vector) -> Vector {
  if @is_upright { Vector(-direction.y, direction.x) } else { direction }
}

pub fn Camera.to_screen(self, place: Vector) -> Vector { @origin + @turned(place) * @scale }
pub fn Camera.to_street(self, pixel: Vector) -> Vector { @unturned(pixel - @origin) / @scale }
