import ./rules/point { Point }
import ./rules/units { cm }

// The drawing and the controls work in floats: centimeters in the street, and pixels on the screen.
pub data Vector { x: F64 = 0.0, y: F64 = 0.0 }
pub Vector is vector

pub fn Vector.new(x: F64, y: F64) -> Vector { Vector { x, y } }
pub fn Vector.from_angle(angle: F64) -> Vector { Vector(angle.cos(), angle.sin()) }

pub fn length_in_cm(length: Int) -> F64 { F64(length) / F64(cm) }
pub fn in_cm(point: Point) -> Vector { Vector(length_in_cm(point.x), length_in_cm(point.y)) }

pub fn Vector.length(self) -> F64 { (@x * @x + @y * @y).sqrt() }
pub fn Vector.angle(self) -> F64 { @y.atan2(@x) }

pub fn Vector.with_length(self, length: F64) -> Vector {
  if @length() == 0.0 { self } else { self * (length / @length()) }
}

pub fn Vector.rounded(self) -> Point {
  Point { x: @x.round().to_int_clamped(), y: @y.round().to_int_clamped() }
}
