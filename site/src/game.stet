// The hive that's open, and its clock.
import ./rules/apiary
import ./rules/calendar { ticks_per_second }
import ./rules/life

// A hidden tab gets no frames, so a longer gap than this counts as this many milliseconds.
const longest_frame = 250.0

pub var hive = apiary.open_hive(:cottage, :golden, Random.below(1_000_000))

// How far the clock has gone toward the next tick, from 0 to 1.
pub var between_ticks = 0.0
pub var seconds_watched = 0.0

task keep_time {
  var last_frame = await Window.next_frame()
  loop {
    now = await Window.next_frame()
    advance(min(now - last_frame, longest_frame) / 1000.0)
    last_frame = now
  }
}

fn advance(seconds: F64) {
  @seconds_watched += seconds
  @between_ticks += seconds * F64(ticks_per_second)
  while @between_ticks >= 1.0 {
    @between_ticks -= 1.0
    life.tick(edit @hive)
  }
}
