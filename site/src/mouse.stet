// Whether the mouse steers, aims or is ignored.
import ./next_touch { KickControl }

// The browser's numbers for a mouse's buttons. A finger counts as the main one.
pub const main_button = 0
pub const right_button = 2

// What the player is playing with.
pub type Device = keys | mouse | finger

// All that can change the device. A kick with the mouse counts as it's pressed and as it's let go.
pub type Press = direction_key | touch | click | mouse_kick

// A kick only borrows the mouse, so a key that's down keeps the steering, whether or not it
// repeats.
pub table device_after(press: Press, is_direction_held: Bool) -> Device {
  :direction_key | _     => :keys
  :touch         | _     => :finger
  :click         | _     => :mouse
  :mouse_kick    | true  => :keys
  :mouse_kick    | false => :mouse
}

pub type MouseRole = ignored | steers | aims

// `kick` is what's holding a kick, if anything is. The mouse is up to date if it has moved on the
// street since a finger did, and since the last press off the street.
pub table mouse_role(kick: KickControl?, device: Device, is_up_to_date: Bool) -> MouseRole {
  some(:mouse) | _     | _     => :aims
  _            | :keys | _     => :ignored
  _            | _     | false => :ignored
  some(_)      | _     | _     => :aims
  none         | _     | _     => :steers
}
