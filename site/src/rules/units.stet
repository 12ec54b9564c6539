// The rules count in whole numbers, so that a game plays out the same way on every machine.
// A length is in hundredths of a millimeter, a time is in ticks, and a speed is a length per tick.
pub const cm = 1000
pub const meter = 100 * cm
pub const ticks_per_second = 60

pub fn cm_per_second(speed: Int) -> Int { speed * cm / ticks_per_second }
