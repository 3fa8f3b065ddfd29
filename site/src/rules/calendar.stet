// Time in the hive is counted in ticks, from the moment that the cage goes in.

pub const ticks_per_second = 20
pub const day = 10 * ticks_per_second

// Summer's last day is day 30, so this is the tick that begins day 31.
pub const summer_end = 30 * day

// The first day is day 1.
pub fn day_of(tick: Int) -> Int { tick.floor_div(day) + 1 }

expect day_of(0) == 1 and day_of(199) == 1 and day_of(200) == 2
expect day_of(summer_end - 1) == 30 and day_of(summer_end) == 31
