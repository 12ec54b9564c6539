// The streets, in the order that they're meant to be played. Their plans are in centimeters.
import ./defender { Child, Defender }
import ./demo { Move }
import ./game { Layout }
import ./goal { Goal }
import ./ground { Block, Surface, street_width }
import ./player { jog_speed, sprint_speed }
import ./point { Point }
import ./stars { Challenge }
import ./traffic { Timetable }
import ./units { cm, cm_per_second, meter }

// `lanes` has how far up the street each side lane is. Carts cross from each of them in turn.
pub data Street {
  name: Text,
  tip: Text,
  challenge: Challenge,
  solution: List<Move>,
  lanes: List<Int>,
  layout: Layout,
}

pub const streets: List<Street> = [
  pudding_lane(), market_row(), curbstone_way(), knocker_street(), chapel_steps(), island_place(),
  high_street(),
]

fn pudding_lane() -> Street {
  Street {
    name: "Pudding Lane",
    tip: "Dribble between the yellow crates. When a handcart comes, everyone freezes but the ball.",
    challenge: Challenge { dare: :roll_past(2), most_touches: 7 },
    solution: [
      jog(1500, 350, ticks: 150),
      kick(2250, 100, speed: 700, after: 40),
      kick(3000, 500, speed: 1100, after: 20),
    ],
    lanes: [17 * meter],
    layout: Layout {
      blocks: [
        pavement(:left, 0, 700), door(:left, 880), steps(:left, 1290), pavement(:left, 1900, 2800),
        steps(:right, 330), pavement(:right, 650, 1500), door(:right, 2120), steps(:right, 2600),
      ],
      goal: goal(320, 680),
      timetable: Timetable { first: 200, gap: 420 },
      defenders: [child(:pip, 1500, 130), child(:dot, 1750, 950)],
    },
  }
}

fn market_row() -> Street {
  Street {
    name: "Market Row",
    tip: "Kick just before the cart comes. Frozen children can't touch the ball, but it keeps rolling.",
    challenge: Challenge { dare: :roll_past(4), most_touches: 7 },
    solution: [
      jog(1500, 450, ticks: 120),
      kick(2450, 400, speed: 800, after: 30),
      kick(3000, 500, speed: 1100, after: 20),
    ],
    lanes: [20 * meter],
    layout: Layout {
      blocks: [
        door(:left, 250), pavement(:left, 500, 1800), steps(:left, 2420), door(:left, 2800),
        pavement(:right, 0, 1300), door(:right, 1560), pavement(:right, 2200, 3300),
      ],
      goal: goal(350, 650),
      timetable: Timetable { first: 170, gap: 420 },
      defenders: [
        child(:pip, 1650, 500), child(:dot, 1800, 260), child(:otto, 1950, 740),
        child(:mabel, 2150, 500),
      ],
    },
  }
}

fn curbstone_way() -> Street {
  Street {
    name: "Curbstone Way",
    tip: "Defenders chase the dotted path, and it ends at the next rebound. Play a one-two with the curb.",
    challenge: Challenge { dare: :rebound(:curb), most_touches: 6 },
    solution: [
      jog(1500, 500, ticks: 30),
      kick(1800, 1000, speed: 1200, after: 40),
      kick(3000, 580, speed: 1100, after: 20),
    ],
    lanes: [24 * meter],
    layout: Layout {
      blocks: [
        pavement(:left, 0, 2200), door(:left, 2800),
        pavement(:right, 0, 2200), steps(:right, 2800),
      ],
      goal: goal(370, 630),
      timetable: Timetable { first: 400, gap: 420 },
      defenders: [child(:otto, 1350, 500), child(:dot, 1450, 640), child(:pip, 1900, 500)],
    },
  }
}

fn knocker_street() -> Street {
  Street {
    name: "Knocker Street",
    tip: "A door gives the ball back as hard as you sent it. A bare wall hardly gives it back at all.",
    challenge: Challenge { dare: :rebound(:door), most_touches: 6 },
    solution: [
      jog(1500, 500, ticks: 50),
      kick(2000, 50, speed: 1100, after: 30),
      kick(3000, 460, speed: 1100, after: 20),
    ],
    lanes: [16 * meter],
    layout: Layout {
      blocks: [
        pavement(:left, 0, 450), door(:left, 700), door(:left, 1150), door(:left, 2050),
        door(:left, 2500), door(:right, 500), door(:right, 880), door(:right, 1240),
        door(:right, 2200), pavement(:right, 2500, 3300),
      ],
      goal: goal(250, 510),
      timetable: Timetable { first: 330, gap: 360 },
      defenders: [child(:mabel, 1500, 500), child(:otto, 1450, 680), child(:pip, 2900, 700)],
    },
  }
}

fn chapel_steps() -> Street {
  Street {
    name: "Chapel Steps",
    tip: "A step takes the sting out of a rebound, and sends the ball on up the side of the street.",
    challenge: Challenge { dare: :rebound(:step), most_touches: 6 },
    solution: [
      sprint(1500, 850, ticks: 50),
      kick(1200, 650, speed: 1000, after: 10),
      kick(1800, 100, speed: 1100, after: 20),
      kick(3000, 650, speed: 1100, after: 20),
    ],
    lanes: [19 * meter],
    layout: Layout {
      blocks: [
        door(:left, 300), steps(:left, 750), steps(:left, 1200), steps(:left, 2450),
        pavement(:right, 0, 550), steps(:right, 900), steps(:right, 1400), steps(:right, 2300),
        door(:right, 2750),
      ],
      goal: goal(520, 780),
      timetable: Timetable { first: 210, gap: 300 },
      defenders: [
        child(:otto, 1450, 420), child(:sami, 2350, 500), child(:dot, 2050, 400),
        child(:pip, 2950, 650),
      ],
    },
  }
}

fn island_place() -> Street {
  Street {
    name: "Island Place",
    tip: "Children can run over the island, but the ball can't. Save your shot for the cart.",
    challenge: Challenge { dare: :score_in_pause, most_touches: 6 },
    solution: [
      sprint(1500, 100, ticks: 70),
      kick(1450, 150, speed: 600, after: 30),
      kick(3000, 500, speed: 1100, after: 20),
    ],
    lanes: [23 * meter, 6 * meter],
    layout: Layout {
      blocks: [
        Block { surface: :curb, low: Point.from_cm(1150, 400), high: Point.from_cm(1800, 600) },
        door(:left, 220),
        pavement(:left, 800, 2100),
        steps(:left, 2750),
        steps(:right, 220),
        door(:right, 1050),
        steps(:right, 1450),
        door(:right, 1850),
        pavement(:right, 2500, 3300),
      ],
      goal: goal(380, 620),
      timetable: Timetable { first: 180, gap: 240 },
      defenders: [
        child(:otto, 1400, 500), child(:dot, 1700, 780), child(:mabel, 2900, 600),
        child(:pip, 2950, 500),
      ],
    },
  }
}

fn high_street() -> Street {
  Street {
    name: "High Street",
    tip: "Everyone has come out, and so have the carts. Weight it so that you get there first afterward.",
    challenge: Challenge { dare: :roll_past(6), most_touches: 5 },
    solution: [
      jog(1500, 550, ticks: 130),
      kick(1900, 500, speed: 1200, after: 40),
      kick(3000, 420, speed: 1100, after: 20),
    ],
    lanes: [12 * meter, 24 * meter],
    layout: Layout {
      blocks: [
        pavement(:left, 0, 1000), door(:left, 1600), steps(:left, 2000),
        pavement(:left, 2600, 3300), steps(:right, 330), door(:right, 780),
        pavement(:right, 1400, 2200), door(:right, 2800),
      ],
      goal: goal(390, 610),
      timetable: Timetable { first: 190, gap: 220 },
      defenders: [
        child(:pip, 1800, 480), child(:dot, 1900, 220), child(:otto, 2050, 760),
        child(:mabel, 2250, 340), child(:sami, 2400, 660), child(:nell, 2550, 500),
      ],
    },
  }
}

type Side = left | right

fn pavement(side: Side, from: Int, to: Int) -> Block { against(side, :curb, from, to, depth: 130) }
fn door(side: Side, x: Int) -> Block { against(side, :door, x - 100, x + 100, depth: 14) }
fn steps(side: Side, x: Int) -> Block { against(side, :step, x - 120, x + 120, depth: 105) }

fn against(side: Side, surface: Surface, from: Int, to: Int, depth: Int) -> Block {
  y = if side == :left { 0 } else { street_width / cm - depth }
  Block { surface, low: Point.from_cm(from, y), high: Point.from_cm(to, y + depth) }
}

fn goal(left: Int, right: Int) -> Goal { Goal { left: left * cm, right: right * cm } }
fn child(who: Child, x: Int, y: Int) -> Defender { Defender(who, Point.from_cm(x, y)) }

fn jog(x: Int, y: Int, ticks: Int) -> Move { :dribble(Point.from_cm(x, y), jog_speed, ticks) }
fn sprint(x: Int, y: Int, ticks: Int) -> Move { :dribble(Point.from_cm(x, y), sprint_speed, ticks) }

fn kick(x: Int, y: Int, speed: Int, after: Int) -> Move {
  :kick(Point.from_cm(x, y), cm_per_second(speed), after)
}
