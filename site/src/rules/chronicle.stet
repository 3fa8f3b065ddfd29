// The record of one introduction.
import ./calendar { day }
import ./hive { Hive }
import ./keeper { Move }

const census_interval = day / 4

// The hive can be watched for ever, but by this time it has stopped changing.
const last_census = 30 * day

pub data Census { tick: Int, workers: Int, daughters: Int, accepting: Int }

pub fn census_of(hive: Hive) -> Census {
  Census {
    tick: hive.colony.now,
    workers: hive.colony.workers.size,
    daughters: hive.daughter_count(),
    accepting: hive.accepting_count(),
  }
}

// `lowest_strength` is a percentage.
pub data Chronicle {
  censuses: List<Census>,
  moves: List<Move> = [],
  at_release: Census? = none,
  lowest_strength: Int = 100,
}

pub fn Chronicle.new(hive: Hive) -> Chronicle { Chronicle { censuses: [census_of(hive)] } }

// Call this after each tick.
pub fn Chronicle.observe(edit self, hive: Hive) {
  // The record never falls a quarter of a day behind, and never grows without limit.
  claim @censuses.last() is some(latest) and hive.colony.now - latest.tick < day / 4
  claim @censuses.size <= max(old @censuses.size, 121)

  @lowest_strength = min(@lowest_strength, hive.queen.strength_percent())
  now = hive.colony.now
  is_due = now >= @censuses.size * census_interval
  if is_due and now <= last_census { @censuses.push(census_of(hive)) }
}
