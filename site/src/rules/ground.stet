// The shape of a street, and the things in it that the ball bounces off.
import ./point { Point }
import ./units { meter }

pub const street_length = 33 * meter
pub const street_width = 10 * meter

// `bounce` is the percentage of the ball's speed into the surface that comes back out.
pub table Surface | bounce: Int {
  curb            | 85
  door            | 100
  step            | 50
  wall            | 35
  marker          | 40
}

// Blocks are low, so they stop the ball but children run straight over them.
pub data Block { surface: Surface, low: Point, high: Point }

pub fn Block.is_hit(self, center: Point, radius: Int) -> Bool {
  @low.x - radius < center.x < @high.x + radius and @low.y - radius < center.y < @high.y + radius
}

pub fn is_in_street(center: Point, radius: Int) -> Bool {
  radius <= center.x <= street_length - radius and radius <= center.y <= street_width - radius
}

// Whether a square of this half-width is within the walls, and wholly to one side of each block.
pub spec fn is_in_the_open(center: Point, radius: Int, blocks: [Block]) -> Bool {
  (left, right) = (center.y - radius, center.y + radius)
  (back, front) = (center.x - radius, center.x + radius)
  0 <= back
    and front <= street_length
    and 0 <= left
    and right <= street_width
    and every block in blocks {
      front <= block.low.x or back >= block.high.x or right <= block.low.y or left >= block.high.y
    }
}

// What something of this radius would be pressing into here, if anything.
pub fn surface_at(center: Point, radius: Int, blocks: [Block]) -> Surface? {
  claim (result is none) == is_in_the_open(center, radius, blocks)

  for block in blocks {
    if block.is_hit(center, radius) { return block.surface }
  }

  if is_in_street(center, radius) { none } else { :wall }
}
