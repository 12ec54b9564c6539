import ./ball { Ball, ball_radius, top_ball_speed }
import ./ground { Block }
import ./point { Point }
import ./units { cm, meter }

pub const goal_line = 30 * meter
pub const marker_radius = 22 * cm

// The inner edges of the two markers, measured across the street.
pub data Goal { left: Int, right: Int }

pub type Crossing = between | outside

// The markers are solid, so the ball can't cut the corner of one as it crosses.
pub fn Goal.markers(self) -> List<Block> {
  [marker(@left - marker_radius), marker(@right + marker_radius)]
}

// Whether a marker stands on the line at each edge of the goal.
pub spec fn Goal.is_marked(self, blocks: [Block]) -> Bool {
  (any block in blocks { is_marker(block) and block.high.y == @left })
    and any block in blocks { is_marker(block) and block.low.y == @right }
}

spec fn is_marker(block: Block) -> Bool {
  block.low.x == goal_line - marker_radius
    and block.high.x == goal_line + marker_radius
    and block.high.y - block.low.y == 2 * marker_radius
}

fn marker(y: Int) -> Block {
  Block {
    surface: :marker,
    low: Point { x: goal_line - marker_radius, y: y - marker_radius },
    high: Point { x: goal_line + marker_radius, y: y + marker_radius },
  }
}

// Says whether this move of the ball's center took the last of the ball over the line, and where.
pub fn Goal.crossing(self, from: Point, to: Point) -> Crossing? {
  if is_past_line(from) or not is_past_line(to) { return none }
  if @has_room_for(from) and @has_room_for(to) { :between } else { :outside }
}

// The markers reach further past the line than the ball can get in the tick that it crosses. So
// it's either wholly between them for all of that tick, or outside them. This is what ties
// `marker_radius` to `top_ball_speed`.
pub proof fn crossing_is_clear_cut(goal: Goal, blocks: [Block], from: Ball, to: Ball) {
  require goal.is_marked(blocks) and from.is_free(blocks) and to.is_free(blocks)
  require (to.position.x - from.position.x).abs() <= top_ball_speed
  require (to.position.y - from.position.y).abs() <= top_ball_speed

  claim if goal.crossing(from.position, to.position) is some(:outside) {
    to.position.y < goal.left or to.position.y > goal.right
  }
}

fn is_past_line(center: Point) -> Bool { center.x - ball_radius > goal_line }

fn Goal.has_room_for(self, center: Point) -> Bool {
  @left <= center.y - ball_radius and center.y + ball_radius <= @right
}
