// The canvas, read by places in the street. A test works out the scale for itself, and doesn't ask
// the camera.
import math { tau }
import test_tabs { BrowserTab, TestColor, css }
import ../rules/game { Game }
import ../rules/point { Point }
import ../vector { Vector, in_cm }
import ./colors
import ./steps { canvas }

pub data Picture { tab: BrowserTab, middle: Vector, scale: F64 }

// Above a panel, the street's middle is in the middle, and there's just room for 34.4 m by 12.8 m.
pub fn Picture.above_panel(tab: BrowserTab) -> Picture {
  box = tab.bounding_box(canvas())
  height = box.height - tab.bounding_box(css(".panel")).height
  Picture {
    tab,
    middle: Vector(box.width, height) / 2.0,
    scale: min(box.width / 3440.0, height / 1280.0),
  }
}

// In play, 14.5 m fill the height. `open_wide` has room for the whole street, so the view is still.
pub fn Picture.in_play(tab: BrowserTab) -> Picture {
  box = tab.bounding_box(canvas())
  Picture { tab, middle: Vector(box.width, box.height) / 2.0, scale: box.height / 1450.0 }
}

// A place is given in centimeters.
pub fn Picture.pixel_at(self, place: Vector) -> Vector {
  @middle + (place - Vector(1650.0, 500.0)) * @scale
}

pub fn Picture.color_at(self, place: Vector) -> TestColor {
  pixel = @pixel_at(place)
  @tab.color_at(canvas(), pixel.x, pixel.y)
}

// Whether a place has this color, give or take the smoothing of an edge.
pub fn Picture.shows(self, color: TestColor, place: Vector) -> Bool {
  seen = @color_at(place)
  [seen.r - color.r, seen.g - color.g, seen.b - color.b].all(gap => gap.abs() <= 12)
}

// Marks overlap, so it's enough that one shows on some side.
pub fn Picture.shows_around(self, color: TestColor, center: Point, radius: F64) -> Bool {
  List
    .filled_by(8, side => Vector.from_angle(F64(side) * tau / 8.0))
    .any(direction => @shows(color, in_cm(center) + direction * radius))
}

pub fn Picture.shows_ball(self, game: Game) -> Bool {
  @shows(colors.ball, in_cm(game.ball.position))
}

// In the street the player's child stands up, so their shirt is above their feet.
pub fn player_shirt_place(game: Game) -> Vector { in_cm(game.player.position) - Vector(0.0, 66.0) }

pub fn Picture.shows_player(self, game: Game) -> Bool {
  @shows(colors.player, player_shirt_place(game))
}
