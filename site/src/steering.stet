// Turns the keys, the mouse or a finger into a direction to run in.
import ./camera { Camera }
import ./keys { Job }
import ./mouse { Device, MouseRole, Press, device_after, mouse_role }
import ./next_touch { KickControl }
import ./rules/player { jog_speed, sprint_speed }
import ./vector { Vector }

const jog = F64(jog_speed) / F64(sprint_speed)

// A finger steers by how far it has slid, and sprints at this many pixels.
pub const stick_radius = 70.0

// The mouse steers by how far it is from the child, in centimeters.
const mouse_dead_zone = 50.0
const mouse_sprint_distance = 800.0

pub data Stick { finger: Int, origin: Vector, tip: Vector }

// The job of each key that's down, by its place.
var held_keys = Map<Text, Job>()
pub var stick: Stick? = none

// Where the mouse last was on the street.
var mouse_pixel = Vector {}
var is_mouse_up_to_date = false

var device = Device.mouse
pub live is_using_finger = @device == :finger

pub fn role_of_mouse(kick: KickControl?) -> MouseRole {
  mouse_role(kick, @device, @is_mouse_up_to_date)
}

pub fn choose_device(press: Press) {
  @device = device_after(press, @held_keys.any((_, job) => direction_of(job) is not none))
}

table direction_of(job: Job) -> Vector? {
  :left  => Vector(-1.0, 0.0)
  :right => Vector(1.0, 0.0)
  :up    => Vector(0.0, -1.0)
  :down  => Vector(0.0, 1.0)
  else   => none
}

pub fn hold_key(code: Str, job: Job) {
  @held_keys[code] = job
  if direction_of(job) is not none { choose_device(:direction_key) }
}

pub fn release_key(code: Str) { @held_keys.swap_remove(code) }

pub fn press_off_street(event: PointerEvent) {
  choose_device(if event.touch { :touch } else { :click })
  @is_mouse_up_to_date = false
}

pub fn press_on_street(event: PointerEvent, is_kick: Bool) {
  choose_device(if event.touch { :touch } else if is_kick { :mouse_kick } else { :click })
  pixel = Vector(event.x, event.y)
  if event.touch and @stick is none {
    @stick = Stick { finger: event.id, origin: pixel, tip: pixel }
  }

  move_pointer(event)
}

pub fn move_pointer(event: PointerEvent) {
  pixel = Vector(event.x, event.y)
  @is_mouse_up_to_date = not event.touch
  if not event.touch { @mouse_pixel = pixel }
  if edit @stick is some(held) and held.finger == event.id { held.tip = pixel }
}

pub fn lift_pointer(event: PointerEvent) {
  if @stick?.finger == event.id { @stick = none }
}

pub fn release_all() {
  @held_keys = Map<Text, Job>()
  @is_mouse_up_to_date = false
  @stick = none
}

pub fn toward_mouse(camera: Camera, place: Vector) -> Vector {
  camera.to_street(@mouse_pixel) - place
}

// Which way a child at `place` is being steered. Its length is 0 to stand and 1 to sprint.
pub fn heading(camera: Camera, place: Vector) -> Vector {
  if @stick is some(held) {
    slide = camera.unturned(held.tip - held.origin) / stick_radius
    return slide.with_length(if slide.length() < 0.1 { 0.0 } else { min(slide.length(), 1.0) })
  }

  if role_of_mouse(kick: none) == :steers {
    gap = toward_mouse(camera, place)
    effort = (gap.length() - mouse_dead_zone) / (mouse_sprint_distance - mouse_dead_zone)
    return gap.with_length(effort.clamp(0.0, 1.0).sqrt())
  }

  var direction = Vector {}
  for _, job in @held_keys { direction += (direction_of(job) else Vector {}) }
  is_sprinting = @held_keys.any((_, job) => job == :sprint)
  camera.unturned(direction).with_length(if is_sprinting { 1.0 } else { jog })
}
