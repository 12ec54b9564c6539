// The child that the player steers, who can touch the ball only as a foot comes forward.
import ./ball { Ball, is_within_top_speed, top_ball_speed }
import ./ground { street_length, street_width }
import ./point { Point }
import ./units { cm, cm_per_second, meter }

pub const jog_speed = cm_per_second(320)
pub const sprint_speed = cm_per_second(520)
pub const foot_reach = 46 * cm

// How far `Player.stride` goes from one foot coming forward to the next.
pub const full_stride = 1000

const acceleration = 420
const body_radius = 20 * cm
const leg_length = 30 * cm

// What the player asks of the child. To line up is to keep near the ball without touching it. To
// stop is to do the same, but to put a foot on the ball if it's moving.
pub type Intent = run(velocity: Point) | line_up | kick(velocity: Point) | stop

pub type Foot = left | right

pub data Player {
  position: Point,
  velocity: Point = Point {},
  facing: Point = Point { x: leg_length },  // Where a foot lands, measured from the body.
  stride: Int = 0,
  front_foot: Foot = :left,
  is_stepping: Bool = false,
}

pub fn Player.foot(self) -> Point { @position.plus(@facing) }

// The child one tick later. A foot has come forward if `front_foot` has changed.
pub fn Player.moved(self, intent: Intent, ball: Ball) -> Player {
  wanted = match intent {
    :run(steering) => @dribbling_velocity(steering.limited_to(sprint_speed), ball)
    :line_up | :kick(_) | :stop => @shadowing_velocity(ball)
  }

  var next = self
  next.velocity = @velocity.plus(wanted.minus(@velocity).limited_to(acceleration))
  next.position = kept_in_street(@position.plus(next.velocity))
  heading = if intent is :run(_) { next.velocity } else { ball.position.minus(next.position) }
  if not heading.is_zero() { next.facing = heading.with_length(leg_length) }

  // A child who is lining up marks time, so that a foot still comes forward for the kick.
  next.is_stepping = intent is not :run(_) or not next.velocity.is_zero()
  if next.is_stepping { next.swing_legs() }
  next
}

fn Player.swing_legs(edit self) {
  @stride += cadence(@velocity.length())
  if @stride < full_stride { return }
  @stride -= full_stride
  @front_foot = if @front_foot == :left { :right } else { :left }
}

// A walk has five quick steps a second, and a sprint has about three long ones.
fn cadence(speed: Int) -> Int { 85 - 30 * speed / sprint_speed }

// Near the ball, a run bends to meet it. Without that, eight arrow directions would be too coarse
// to dribble with.
fn Player.dribbling_velocity(self, steering: Point, ball: Ball) -> Point {
  to_ball = ball.position.plus(ball.velocity.scaled(6, 1)).minus(@position)
  is_ahead = to_ball.with_length(100).dot(steering.with_length(100)) > -3000
  range = if is_ahead { 250 * cm } else { meter }
  is_near = @position.is_within(range, ball.position)
  if is_near and not to_ball.is_zero() { to_ball.with_length(steering.length()) } else { steering }
}

fn Player.shadowing_velocity(self, ball: Ball) -> Point {
  to_ball = ball.position.minus(@position)
  gap = to_ball.minus(to_ball.with_length(45 * cm))
  ball.velocity.plus(gap.scaled(1, 10)).limited_to(sprint_speed)
}

fn kept_in_street(position: Point) -> Point {
  Point {
    x: position.x.clamp(body_radius, street_length - body_radius),
    y: position.y.clamp(body_radius, street_width - body_radius),
  }
}

// The velocity that a foot coming forward now would give the ball, or none if it wouldn't touch.
pub fn Player.touch(self, intent: Intent, ball: Ball) -> Point? {
  claim if result is some(velocity) { is_within_top_speed(velocity) }

  if not @foot().is_within(foot_reach, ball.position) { return none }
  wanted = match intent {
    :run(steering) if not steering.is_zero() => @nudge(steering)
    :kick(velocity) => velocity
    :stop if not ball.velocity.is_zero() => Point {}
    :run(_) | :line_up | :stop => return none
  }

  wanted.limited_to(top_ball_speed)
}

// The faster the run, the harder the touch, and the more the run drags it off the line steered.
fn Player.nudge(self, steering: Point) -> Point {
  speed = @velocity.length()
  momentum = @velocity.scaled(speed, 2 * sprint_speed)
  steering.with_length(sprint_speed).plus(momentum).with_length(nudge_speed(speed))
}

fn nudge_speed(running_speed: Int) -> Int {
  effort = running_speed * running_speed / sprint_speed
  cm_per_second(30) + running_speed + running_speed * effort / (2 * sprint_speed)
}

// At a higher speed the ball runs away from the child at least as fast, and feet come no oftener.
pub proof fn faster_is_looser(slow: Int, fast: Int) {
  require 0 <= slow <= fast <= sprint_speed

  claim 0 < nudge_speed(slow) - slow <= nudge_speed(fast) - fast
  claim 0 < cadence(fast) <= cadence(slow)
}
