import ./ball { ball_radius }
import ./ground { Block }
import ./point { Point }
import ./units { cm, meter }

pub const goal_line = 30 * meter
pub const marker_radius = 22 * cm

// The inner edges of the two markers, measured across the street.
pub data Goal { left: Int, right: Int }

pub type Crossing = between | outside

// The markers are solid, so the ball can't cut the corner of one as it crosses.
pub fn Goal.markers(self) -> List<Block> {
  [marker(@left - marker_radius), marker(@right + marker_radius)]
}

fn marker(y: Int) -> Block {
  Block {
    surface: :marker,
    low: Point { x: goal_line - marker_radius, y: y - marker_radius },
    high: Point { x: goal_line + marker_radius, y: y + marker_radius },
  }
}

// Says whether this move of the ball's center took the last of the ball over the line, and where.
pub fn Goal.crossing(self, from: Point, to: Point) -> Crossing? {
  if is_past_line(from) or not is_past_line(to) { return none }
  if @has_room_for(from) and @has_room_for(to) { :between } else { :outside }
}

fn is_past_line(center: Point) -> Bool { center.x - ball_radius > goal_line }

fn Goal.has_room_for(self, center: Point) -> Bool {
  @left <= center.y - ball_radius and center.y + ball_radius <= @right
}
