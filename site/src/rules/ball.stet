import ./ground { Block, Surface, is_in_the_open, surface_at }
import ./point { Point, squared_distance }
import ./units { cm, cm_per_second }

pub const ball_radius = 16 * cm
pub const top_ball_speed = cm_per_second(1200)

// Each tick the cobbles take a fixed amount of speed, and one part in `drag` besides.
const friction = 25
const drag = 150

pub data Ball { position: Point, velocity: Point = Point {} }

// The ball after one tick, and what it bounced off in that tick.
pub data Roll { ball: Ball, bounce: Surface? = none }

pub fn Ball.is_clear(self, blocks: [Block]) -> Bool {
  surface_at(@position, ball_radius, blocks) is none
}

pub fn Ball.roll(self, blocks: [Block]) -> Roll {
  // The ball is never lost inside a block or behind a wall.
  claim if @is_free(blocks) { result.ball.is_free(blocks) }

  // It bounces on the spot if something is in its way, and otherwise moves by its velocity.
  spec aim = Point { x: @position.x + @velocity.x, y: @position.y + @velocity.y }
  claim result.bounce == surface_at(aim, ball_radius, blocks)
  claim result.ball.position == if result.bounce is none { aim } else { @position }

  // It never speeds up by itself, and the cobbles slow it until it stops.
  spec after = result.ball.velocity
  claim after.x.abs() <= @velocity.x.abs() and after.y.abs() <= @velocity.y.abs()
  claim if is_within_top_speed(@velocity) { is_within_top_speed(after) } by {
    slower_is_within_top_speed(@velocity, after)
  }

  claim if result.bounce is none and not @velocity.is_zero() { after != @velocity }

  // A bounce turns the ball back, along the street or across it, with its surface's share of speed.
  claim if @is_free(blocks) and result.bounce is some(surface) {
    turns_back(@velocity.x, after.x, surface) or turns_back(@velocity.y, after.y, surface)
  }

  // Even at its top speed it's too big to jump a block, however thin.
  claim if is_within_top_speed(@velocity) {
    every block in blocks { not jumps(self, result.ball, block) }
  }

  ahead = @position.plus(@velocity)
  if surface_at(ahead, ball_radius, blocks) is some(surface) {
    return Roll { ball: Ball { ..self, velocity: @rebound(surface, blocks) }, bounce: surface }
  }

  speed = @velocity.length()
  velocity = @velocity.with_length(max(0, speed - friction - speed / drag))
  Roll { ball: Ball { position: ahead, velocity } }
}

// Each part of the velocity that's blocked is turned back. On the very tip of a corner neither is
// blocked by itself, and the ball glances off sideways.
fn Ball.rebound(self, surface: Surface, blocks: [Block]) -> Point {
  along = surface_at(@position.plus(Point { x: @velocity.x }), ball_radius, blocks)
  across = surface_at(@position.plus(Point { y: @velocity.y }), ball_radius, blocks)
  back = @velocity.scaled(-surface.bounce, 100)
  if along is none { return Point { x: @velocity.x, y: back.y } }
  if across is none { Point { x: back.x, y: @velocity.y } } else { back }
}

spec fn turns_back(before: Int, after: Int, surface: Surface) -> Bool {
  before != 0 and (100 * after + surface.bounce * before).abs() < 100
}

pub spec fn Ball.is_free(self, blocks: [Block]) -> Bool {
  is_in_the_open(@position, ball_radius, blocks)
}

// As everywhere, the speed is rounded down.
pub spec fn is_within_top_speed(velocity: Point) -> Bool {
  opaque

  claim if result {
    velocity.x.abs() <= top_ball_speed and velocity.y.abs() <= top_ball_speed
  }

  squared_distance(Point {}, velocity) < (top_ball_speed + 1) * (top_ball_speed + 1)
}

proof fn slower_is_within_top_speed(fast: Point, slow: Point) {
  require slow.x.abs() <= fast.x.abs() and slow.y.abs() <= fast.y.abs()

  claim if is_within_top_speed(fast) { is_within_top_speed(slow) }

  prove slow.x * slow.x <= fast.x * fast.x and slow.y * slow.y <= fast.y * fast.y
}

// Whether a move takes the ball from one side of a block to the opposite side.
pub spec fn jumps(from: Ball, to: Ball, block: Block) -> Bool {
  spans(from.position.x, to.position.x, block.low.x, block.high.x)
    or spans(from.position.y, to.position.y, block.low.y, block.high.y)
}

spec fn spans(from: Int, to: Int, low: Int, high: Int) -> Bool {
  min(from, to) + ball_radius <= min(low, high) and max(low, high) <= max(from, to) - ball_radius
}
