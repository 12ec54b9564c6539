// The colors that the page tests look for. They aren't taken from the code that draws, so that a
// slip there can't change them too.
import test_tabs { TestColor }

fn rgb(hex: Int) -> TestColor {
  TestColor { r: hex >> 16, g: (hex >> 8) & 255, b: hex & 255, a: 255 }
}

pub const ball = rgb(0xffffff)
pub const player = rgb(0xe2402f)
pub const chalk = rgb(0xfff8e8)
pub const gold = rgb(0xffcb47)

// In the street.
pub const defender_shirt = rgb(0x2f6fc4)
pub const chased_point = rgb(0x123f86)
pub const cart_wood = rgb(0xc08a4e)
pub const curb_edge = rgb(0xefe6d4)
pub const step_edge = rgb(0xc98a62)
pub const aiming_line = rgb(0xe45140)  // Scarlet over chalk, both slightly faded.

// On a diagram.
pub const slate = rgb(0x263a37)
pub const defender_counter = rgb(0x3d7fe0)
pub const chased_ring = rgb(0xc9b3ff)
pub const frozen_cross = rgb(0x8fdcff)
pub const bounce = rgb(0xff9aa8)
pub const miss = rgb(0xff8a3d)
