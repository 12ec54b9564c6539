// One attempt at goal, from the kickoff until the ball is scored, put wide or won.
import ./ball { Ball, ball_radius, is_within_top_speed, jumps }
import ./defender { BallPath, Child, Defender, tackle_reach, visible_path }
import ./goal { Goal, crossing_is_clear_cut, goal_line }
import ./ground { Block, Surface }
import ./player { Intent, Player, foot_reach }
import ./point { Point, squared_distance }
import ./traffic { Timetable, Traffic }
import ./units { cm }

const kickoff = Ball { position: Point.from_cm(260, 500) }

// What a game starts from.
pub data Layout { blocks: List<Block>, goal: Goal, timetable: Timetable, defenders: List<Defender> }

pub type Outcome = goal | wide | tackled(by: Child)

// What happened in one tick.
pub data Events {
  is_step: Bool = false,
  is_touch: Bool = false,
  bounce: Surface? = none,
  outcome: Outcome? = none,
}

// Only `advance` changes a game, so its claims cover all that can happen to one.
pub type Game {
  pub readonly blocks: List<Block>,
  pub readonly goal: Goal,
  pub readonly timetable: Timetable,
  pub readonly defenders: List<Defender>,
  pub readonly player: Player = Player { position: Point.from_cm(180, 500) },
  pub readonly ball: Ball = kickoff,
  pub readonly tick: Int = 0,
  pub readonly outcome: Outcome? = none,
}
  // The ball never goes faster than its top speed, and is never inside a wall, block or marker.
  claim is_within_top_speed(@ball.velocity)
  claim @ball.is_free(@blocks) and @goal.is_marked(@blocks)
  // The player's foot is never far from their body, so they can't touch the ball from a distance.
  claim (@player.foot().x - @player.position.x).abs() <= 30 * cm
    and (@player.foot().y - @player.position.y).abs() <= 30 * cm
  // A stride is counted in thousandths, and a tick adds at most 85 of them.
  claim @player.stride < 1000
  // A ball that's wholly over the line has ended the game. It's a goal just if the ball lies
  // between the markers, so such a ball is never called wide.
  claim is_over_line(@ball) == (@outcome is some(:goal | :wide))
  claim if is_over_line(@ball) {
    (@outcome == some(:goal)) == (@goal.left <= @ball.position.y <= @goal.right)
  }
  // Every method has to respect a pause and the end of a game, even one that's added later.
  claim every method {
    if old @is_frozen() { @player == old @player and @defenders == old @defenders }
  }
  claim every method {
    if old @outcome is not none { identical(self, old self) }
  }

pub fn Game.new(layout: Layout) -> Game {
  require kickoff.is_clear(layout.blocks)

  // A game starts on the street that was laid out, with nothing added but the two markers.
  claim result.tick == 0 and result.outcome is none and result.defenders == layout.defenders
  claim result.goal == layout.goal and result.timetable == layout.timetable
  claim result.blocks.size == layout.blocks.size + 2
    and result.blocks[..layout.blocks.size] == layout.blocks

  Game {
    blocks: layout.blocks + layout.goal.markers(),
    goal: layout.goal,
    timetable: layout.timetable,
    defenders: layout.defenders,
  }
}

pub fn Game.traffic(self) -> Traffic { @timetable.traffic(@tick) }
pub fn Game.is_paused(self) -> Bool { @traffic() is :cart(_) }

// This one path is both drawn on the street and chased by the defenders.
pub fn Game.path(self) -> BallPath { visible_path(@ball, @blocks) }

pub fn Game.advance(edit self, intent: Intent) -> Events {
  spec before = old self
  spec is_live = before.outcome is none
  spec is_pause = before.is_frozen()
  spec untouched = before.ball.roll(before.blocks).ball
  spec shown = visible_path(before.ball, before.blocks)
  spec was_at_rest = before.ball.velocity == Point {}

  // The clock goes on by one tick, and the street itself never changes.
  claim if is_live { @tick == before.tick + 1 }
  claim @blocks == before.blocks and @goal == before.goal and @timetable == before.timetable

  // During a pause no child moves or touches the ball, and the ball keeps rolling.
  claim if is_live and is_pause {
    @player == before.player
      and @defenders == before.defenders
      and @ball == untouched
      and not result.is_touch
      and @outcome is not some(:tackled(_))
  }

  // The ball only changes course for a child when a foot comes forward within reach of it.
  claim if is_live and @ball != untouched {
    @player.front_foot != before.player.front_foot
      and @player.foot().is_within(foot_reach, before.ball.position)
  }

  // A foot comes forward only at the end of a whole stride, and that takes at least 11 ticks.
  claim if result.is_step {
    0 <= @player.stride <= before.player.stride + 85 - 1000
  } else {
    @player.stride <= before.player.stride + 85
  }

  // Such a foot does touch it, unless the child is lining up, isn't being steered, or was asked to
  // stop a ball that's already at rest.
  claim result.is_step == (@player.front_foot != before.player.front_foot)
  claim result.is_touch
    == (result.is_step
      and @player.foot().is_within(foot_reach, before.ball.position)
      and intent != :line_up
      and intent != :run(Point {})
      and not (intent is :stop and was_at_rest))
  claim if is_live and not result.is_touch {
    @ball == untouched and result.bounce == before.ball.roll(before.blocks).bounce
  }

  // A stop leaves the ball at rest, right where it was.
  claim if intent is :stop and result.is_touch {
    @ball == Ball { position: before.ball.position } and result.bounce is none
  }

  // A ball that's at rest stays exactly there until it's touched.
  claim if was_at_rest and not result.is_touch { @ball == before.ball and result.bounce is none }

  // Outside a pause, every defender chases the path that was on show.
  claim @defenders.size == before.defenders.size
  claim if is_live and not is_pause {
    every i in 0..@defenders.size { @defenders[i] == before.defenders[i].chasing(shown) }
  }

  // That path never misleads them. Unless it's touched, the ball goes to the path's next point.
  claim if is_live and not result.is_touch {
    @ball.position == if shown.size > 1 { shown[1] } else { shown[0] }
  }

  // A goal is reported exactly when the whole ball crosses the line between the markers.
  claim (result.outcome == some(:goal)) == (is_live and scores(before.ball, @ball, before.goal))

  // Any other crossing of the line is wide.
  claim (result.outcome == some(:wide))
    == (is_live and crosses(before.ball, @ball) and not scores(before.ball, @ball, before.goal))

  // Short of the line, the ball is lost just when a defender who's free to move is within reach of
  // it, and the one who's named is such a defender.
  claim (result.outcome is some(:tackled(_)))
    == (is_live
      and not is_pause
      and not crosses(before.ball, @ball)
      and any defender in @defenders { reaches(defender, @ball) })
  claim if result.outcome is some(:tackled(child)) {
    any defender in @defenders { defender.child == child and reaches(defender, @ball) }
  }

  // The ball never jumps a marker or any other block, from one side of it to the other.
  claim every block in @blocks { not jumps(before.ball, @ball, block) }

  // An outcome counts once, since that ends the game, and nothing happens in a game that has ended.
  claim if is_live {
    @outcome == result.outcome
  } else {
    identical(self, before) and result == Events {}
  }

  var events = Events {}
  if @outcome is not none { return events }
  may_play = not @is_paused()
  if may_play { events = @move_children(intent) }

  spec kicked = @ball
  from = @ball.position
  roll = @ball.roll(@blocks)
  @ball = roll.ball
  @tick += 1

  // This is why a ball that lies between the markers is never called wide.
  proof crossing_is_clear_cut(@goal, @blocks, kicked, @ball)
  @outcome = match @goal.crossing(from, @ball.position) {
    some(:between) => :goal
    some(:outside) => :wide
    none => if may_play { @tackle() } else { none }
  }

  Events { ..events, bounce: roll.bounce, outcome: @outcome }
}

// Claims use this in place of `is_paused`, so that a slip there can't change them too.
spec fn Game.is_frozen(self) -> Bool { @timetable.traffic(@tick) is :cart(_) }

spec fn reaches(defender: Defender, ball: Ball) -> Bool {
  squared_distance(defender.position, ball.position) <= tackle_reach * tackle_reach
}

spec fn is_over_line(ball: Ball) -> Bool { ball.position.x - ball_radius > goal_line }
spec fn crosses(from: Ball, to: Ball) -> Bool { not is_over_line(from) and is_over_line(to) }

spec fn scores(from: Ball, to: Ball, goal: Goal) -> Bool {
  crosses(from, to)
    and min(from.position.y, to.position.y) >= goal.left + ball_radius
    and max(from.position.y, to.position.y) <= goal.right - ball_radius
}

fn Game.move_children(edit self, intent: Intent) -> Events {
  proved require @outcome is none and not @is_frozen()

  claim @defenders.size == old @defenders.size
  claim every i in 0..@defenders.size {
    @defenders[i] == (old @defenders)[i].chasing(visible_path(old @ball, old @blocks))
  }

  path = @path()
  @defenders = @defenders.map(defender => defender.chasing(path))

  last_foot = @player.front_foot
  @player = @player.moved(intent, @ball)
  if @player.front_foot == last_foot { return Events {} }
  velocity = @player.touch(intent, @ball) else return Events { is_step: true }
  @ball.velocity = velocity
  Events { is_step: true, is_touch: true }
}

fn Game.tackle(self) -> Outcome? {
  tackler = try @defenders.first_where(defender => defender.can_tackle(@ball))
  :tackled(tackler.child)
}
