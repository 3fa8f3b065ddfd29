// Time in the hive is counted in ticks, from the moment that the cage goes in.

pub const ticks_per_second = 20
pub const day = 10 * ticks_per_second

// The first day is day 1.
pub fn day_of(tick: Int) -> Int { tick.floor_div(day) + 1 }

expect day_of(0) == 1 and day_of(199) == 1 and day_of(200) == 2
