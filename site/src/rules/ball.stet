import ./ground { Block, Surface, surface_at }
import ./point { Point }
import ./units { cm, cm_per_second }

pub const ball_radius = 16 * cm
pub const top_ball_speed = cm_per_second(1200)

// Each tick the cobbles take a fixed amount of speed, and one part in `drag` besides.
const friction = 25
const drag = 150

pub data Ball { position: Point, velocity: Point = Point {} }

// The ball after one tick, and what it bounced off in that tick.
pub data Roll { ball: Ball, bounce: Surface? = none }

pub fn Ball.is_clear(self, blocks: [Block]) -> Bool {
  surface_at(@position, ball_radius, blocks) is none
}

pub fn Ball.roll(self, blocks: [Block]) -> Roll {
  // The ball is never lost inside a block or behind a wall.
  claim if @is_clear(blocks) { result.ball.is_clear(blocks) }

  // It bounces on the spot if something is in its way, and otherwise moves by its velocity.
  spec aim = Point { x: @position.x + @velocity.x, y: @position.y + @velocity.y }
  claim result.bounce == surface_at(aim, ball_radius, blocks)
  claim result.ball.position == if result.bounce is none { aim } else { @position }

  // It never speeds up by itself, and the cobbles slow it until it stops.
  spec after = result.ball.velocity
  claim after.x.abs() <= @velocity.x.abs() and after.y.abs() <= @velocity.y.abs()
  claim if result.bounce is none and not @velocity.is_zero() { after != @velocity }

  ahead = @position.plus(@velocity)
  if surface_at(ahead, ball_radius, blocks) is some(surface) {
    return Roll { ball: Ball { ..self, velocity: @rebound(surface, blocks) }, bounce: surface }
  }

  speed = @velocity.length()
  velocity = @velocity.with_length(max(0, speed - friction - speed / drag))
  Roll { ball: Ball { position: ahead, velocity } }
}

// Each part of the velocity that's blocked is turned back. On the very tip of a corner neither is
// blocked by itself, and the ball glances off sideways.
fn Ball.rebound(self, surface: Surface, blocks: [Block]) -> Point {
  along = surface_at(@position.plus(Point { x: @velocity.x }), ball_radius, blocks)
  across = surface_at(@position.plus(Point { y: @velocity.y }), ball_radius, blocks)
  back = @velocity.scaled(-surface.bounce, 100)
  if along is none { return Point { x: @velocity.x, y: back.y } }
  if across is none { Point { x: back.x, y: @velocity.y } } else { back }
}
