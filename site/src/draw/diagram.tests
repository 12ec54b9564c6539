import ../rules/fixtures { empty_street, hard_kick, record }
import ../rules/game { Layout }
import ../rules/point { Point }
import ../rules/traffic { Timetable }

const panel_height = 130.0

// What's left above the panel, from a small phone held either way up to a large monitor.
fn any_room(width: u8, height: u8) -> Vector {
  Vector(320.0 + 8.0 * F64(width), 150.0 + 4.0 * F64(height))
}

fn overview(room: Vector) -> Camera {
  Camera.overview(room + Vector(0.0, panel_height), panel_height)
}

// A letter is about 0.6 times as wide as it's tall.
fn is_legible(label: Label, room: Vector) -> Bool {
  camera = overview(room)
  half = Vector(0.6 * F64(label.text.size), 1.0) * (text_size(camera) * camera.scale / 2.0)
  center = camera.to_screen(label.center)
  half.x <= center.x <= room.x - half.x and half.y <= center.y <= room.y - half.y
}

test "a caption is wholly on the screen, and only a tall or cramped one has none" (
  width: u8,
  height: u8,
) {
  room = any_room(width, height)
  camera = overview(room)

  // The pauses come at the kickoff, in the middle of the street and near the goal.
  busy_street = Layout { ..empty_street, timetable: Timetable { first: 0, gap: 60 } }
  (_, recording) = record(busy_street, [(3000, hard_kick)])
  expect recording.pauses().size >= 3
  for pause in recording.pauses() {
    expect match pause_caption(camera, recording, pause) {
      some(caption) => is_legible(caption, room)
      none => camera.is_upright or room.y < 240.0
    }
  }
}

test "the label of a bounce, a miss or a stop is wholly on the screen, in each corner of the pitch" (
  width: u8,
  height: u8,
) {
  room = any_room(width, height)
  for place in [
    Point.from_cm(16, 16), Point.from_cm(16, 984), Point.from_cm(3016, 16),
    Point.from_cm(3016, 984),
  ] {
    expect is_legible(bounce_label(overview(room), :wall, in_cm(place)), room)
    expect is_legible(miss_label(overview(room), "Mabel", in_cm(place)), room)
    expect is_legible(
      Label { text: "10", center: beside(overview(room), :stop, in_cm(place)) },
      room,
    )
  }
}

// At this scale a letter is 40 cm high.
test "a label goes by the side of the street that its place is on, even on the middle line" {
  (y, is_upright, bounce, stop, miss) = each(
    (499.0, false, 431.0, 431.0, 619.0),
    (500.0, false, 500.0, 568.0, 380.0),
    (501.0, false, 569.0, 569.0, 381.0),
    (499.0, true, 395.0, 431.0, 659.0),
    (501.0, true, 605.0, 569.0, 341.0),
  )
  (camera, place) = (Camera { is_upright }, Vector(900.0, y))
  expect bounce_label(camera, :wall, place).center == Vector(900.0, bounce)
  expect beside(camera, :stop, place) == Vector(900.0, stop)
  expect miss_label(camera, "Dot", place).center == Vector(900.0, miss)
}
