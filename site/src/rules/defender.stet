// Defenders chase the earliest point that they could reach on the ball's visible path.
import ./ball { Ball }
import ./ground { Block }
import ./point { Point, closes_in, squared_distance }
import ./units { cm, cm_per_second, ticks_per_second }

pub const tackle_reach = 42 * cm

// Both parts of a step are rounded down. Without this much extra, a defender could fall a hair
// short of a point that was in reach, and give up on it.
const rounding_allowance = 2

// `pace` is in centimeters a second.
pub table Child | title: Str | pace: Int {
  pip           | "Pip"      | 70
  dot           | "Dot"      | 120
  otto          | "Otto"     | 160
  mabel         | "Mabel"    | 200
  sami          | "Sami"     | 240
  nell          | "Nell"     | 280
}

pub fn Child.speed(self) -> Int { cm_per_second(@pace) }

pub data Defender { child: Child, position: Point, target: Point, distance_run: Int = 0 }

pub fn Defender.new(child: Child, position: Point) -> Defender {
  Defender { child, position, target: position }
}

// Where the ball is now, and where it will be after each tick from now.
pub type BallPath = List<Point> where it.size > 0

// Nobody can see round a rebound, so the path ends where the ball next hits something or stops.
pub fn visible_path(ball: Ball, blocks: [Block]) -> BallPath {
  // Each point is where the ball really is after that many ticks, if nobody touches it.
  claim every tick, point in result { point == left_alone(ball, blocks, tick).position }

  // The path goes on for just as long as the ball rolls without a bounce, and that isn't forever.
  claim every tick in 0..result.size - 1 { rolls_on(left_alone(ball, blocks, tick), blocks) }
  claim not rolls_on(left_alone(ball, blocks, result.size - 1), blocks)
  claim terminates

  var path: BallPath = [ball.position]
  var ahead = ball
  while not ahead.velocity.is_zero() {
    decreases ahead.velocity.x.abs() + ahead.velocity.y.abs()
    invariant ahead == left_alone(ball, blocks, path.size - 1)

    roll = ahead.roll(blocks)
    if roll.bounce is not none { break }
    ahead = roll.ball
    path.push(ahead.position)
  }

  path
}

// The ball after this many ticks in which nobody touches it.
spec fn left_alone(ball: Ball, blocks: [Block], ticks: Int) -> Ball {
  if ticks <= 0 { ball } else { left_alone(ball, blocks, ticks - 1).roll(blocks).ball }
}

spec fn rolls_on(ball: Ball, blocks: [Block]) -> Bool {
  ball.velocity != Point {} and ball.roll(blocks).bounce is none
}

fn Defender.can_reach(self, point: Point, ticks: Int) -> Bool {
  spec range = tackle_reach + ticks * (@child.pace * cm / ticks_per_second)
  spec dx = point.x - @position.x
  spec dy = point.y - @position.y
  claim result == (dx * dx + dy * dy <= range * range)

  @position.is_within(tackle_reach + @child.speed() * ticks, point)
}

// The first tick at which the defender could meet the ball, or else the last tick of the path.
fn Defender.meeting_tick(self, path: BallPath) -> Int {
  claim 0 <= result < path.size
  claim @can_reach(path[result], result) or result == path.size - 1
  claim every tick in 0..result { not @can_reach(path[tick], tick) }

  for tick, point in path {
    if @can_reach(point, tick) { return tick }
  }

  path.size - 1
}

// The defender one tick later.
pub fn Defender.chasing(self, path: BallPath) -> Defender {
  claim result.target == path[@meeting_tick(path)] and result.child == @child

  // They get at least a tick's pace nearer to that point, or arrive. So what's in reach stays so.
  spec pace = @child.pace * cm / ticks_per_second
  claim closes_in(@position, result.position, result.target, pace)

  // They never outrun their pace, but for rounding of under 0.03 mm.
  claim squared_distance(@position, result.position) < (pace + 3) * (pace + 3)

  target = path[@meeting_tick(path)]
  step = target.minus(@position).limited_to(@child.speed() + rounding_allowance)
  Defender {
    ..self,
    target,
    position: @position.plus(step),
    distance_run: @distance_run + step.length(),
  }
}

pub fn Defender.can_tackle(self, ball: Ball) -> Bool { @can_reach(ball.position, 0) }
