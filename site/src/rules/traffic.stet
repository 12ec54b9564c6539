// Handcarts come on a timetable, so that a touch can be timed for one.

// How long a cart takes to cross the street.
pub const pause_ticks = 190

// The ticks of play before the first cart, and between one cart leaving and the next entering.
pub data Timetable { first: u16, gap: u16 }

pub type Traffic = clear(ticks_to_cart: Int) | cart(ticks_in_street: Int)

// How many ticks it is until a cart enters, or since one left.
pub type Timing = before_cart(ticks: Int) | after_cart(ticks: Int)

pub fn Timetable.traffic(self, tick: Int) -> Traffic {
  // A cart is in the street from the tick at which it's due, for just as long as it takes to cross.
  claim every number: Size {
    if @due(number) <= tick < @due(number) + pause_ticks { result == :cart(tick - @due(number)) }
  }

  // Before the first cart, and between one and the next, the street is clear.
  claim if tick < @due(0) { result == :clear(@due(0) - tick) }
  claim every number: Size {
    if @due(number) + pause_ticks <= tick < @due(number + 1) {
      result == :clear(@due(number + 1) - tick)
    }
  }

  if tick < @first { return :clear(@first - tick) }
  since_entry = (tick - @first) % @period()
  if since_entry < pause_ticks { :cart(since_entry) } else { :clear(@period() - since_entry) }
}

// How the end of a tick of play stands to the nearer cart, or to the coming one on a tie.
pub fn Timetable.timing(self, tick: Int) -> Timing {
  claim if tick <= @due(0) { result == :before_cart(@due(0) - tick) }
  claim every number: Size {
    spec since = tick - (@due(number) + pause_ticks)
    spec until = @due(number + 1) - tick
    if since > 0 and until >= 0 {
      if since < until { result == :after_cart(since) } else { result == :before_cart(until) }
    }
  }

  // The last tick of play ends just as the cart enters.
  :clear(until) = @traffic(tick) else return :before_cart(0)
  since = @gap - until
  if tick > @first and since < until { :after_cart(since) } else { :before_cart(until) }
}

// The tick at which a cart enters, when `number` carts have come before it.
spec fn Timetable.due(self, number: Int) -> Int { @first + number * (pause_ticks + @gap) }

// How many carts have come and gone.
pub fn Timetable.carts_gone(self, tick: Int) -> Int { max(0, tick - @first + @gap) / @period() }

fn Timetable.period(self) -> Int { pause_ticks + Int(@gap) }

test "a cart enters, crosses, and is followed by the next" {
  timetable = Timetable { first: 100, gap: 50 }
  expect [0, 99, 100, 289, 290, 339, 340].map(tick => timetable.traffic(tick))
    == [:clear(100), :clear(1), :cart(0), :cart(189), :clear(50), :clear(1), :cart(0)]
  expect [0, 289, 290, 529, 530].map(tick => timetable.carts_gone(tick)) == [0, 0, 1, 1, 2]
}
