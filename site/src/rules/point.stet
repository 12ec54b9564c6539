import ./units { cm }

part proofs/point

// A position or a velocity. x runs up the street, and y runs across it from left to right.
pub data Point { x: Int = 0, y: Int = 0 }

pub fn Point.from_cm(x: Int, y: Int) -> Point { Point { x: x * cm, y: y * cm } }

pub fn Point.plus(self, other: Point) -> Point { Point { x: @x + other.x, y: @y + other.y } }
pub fn Point.minus(self, other: Point) -> Point { Point { x: @x - other.x, y: @y - other.y } }
pub fn Point.dot(self, other: Point) -> Int { @x * other.x + @y * other.y }
pub fn Point.is_zero(self) -> Bool { @x == 0 and @y == 0 }
pub fn Point.length(self) -> Int { @dot(self).isqrt() }

// Claims compare the squares of lengths, which need no rounding.
spec fn squared(x: Int, y: Int) -> Int { x * x + y * y }

pub spec fn squared_distance(from: Point, to: Point) -> Int {
  squared(to.x - from.x, to.y - from.y)
}

// Whether a move ends at least `step` nearer to `aim` than it began, or else right at it.
pub spec fn closes_in(from: Point, to: Point, aim: Point, step: Int) -> Bool {
  every left: Size {
    if squared_distance(from, aim) <= (left + step) * (left + step) {
      squared_distance(to, aim) <= left * left
    }
  }
}

pub fn Point.scaled(self, numerator: Int, denominator: Int) -> Point {
  Point { x: @x * numerator / denominator, y: @y * numerator / denominator }
}

// Zero has no direction, so it stays zero.
pub fn Point.with_length(self, length: Int) -> Point {
  claim if length >= 0 { result.x.abs() <= length and result.y.abs() <= length }

  proof if length >= 0 and not @is_zero() {
    part_fits(@x, @length(), length)
    part_fits(@y, @length(), length)
  }

  if @is_zero() { self } else { @scaled(length, @length()) }
}

pub fn Point.limited_to(self, length: Size) -> Point {
  // A length is rounded down, so the result may be over the limit by less than one unit.
  claim squared(result.x, result.y) < (length + 1) * (length + 1)
  claim if squared(@x, @y) <= length * length { result == self }

  // As a step along the whole of this, it loses at most two units to rounding.
  claim if length >= 2 { closes_in(Point {}, result, self, length - 2) }

  proof if @length() > length { shortening(@x, @y, @length(), length) }
  if @length() <= length { self } else { @with_length(length) }
}

pub fn Point.is_within(self, distance: Int, other: Point) -> Bool {
  claim result == (squared_distance(self, other) <= distance * distance)

  gap = other.minus(self)
  gap.dot(gap) <= distance * distance
}

expect Point { x: 30, y: -40 }.with_length(10) == Point { x: 6, y: -8 }
expect Point {}.with_length(10) == Point {}
expect Point { x: 3, y: 4 }.limited_to(10) == Point { x: 3, y: 4 }
expect Point { x: 1, y: 1 }.is_within(5, Point { x: 4, y: 5 })
expect not Point { x: 1, y: 1 }.is_within(5, Point { x: 4, y: 6 })
