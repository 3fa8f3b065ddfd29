// The record of one introduction.
import ./calendar { day }
import ./hive { Hive }
import ./keeper { Move }

const census_interval = day / 4

// The hive can be watched for ever, so only the latest 30 days are kept.
const most_censuses = 30 * day / census_interval + 1

pub data Census { tick: Int, workers: Int, daughters: Int, accepting: Int }

pub fn census_of(hive: Hive) -> Census {
  Census {
    tick: hive.colony.now,
    workers: hive.colony.workers.size,
    daughters: hive.daughter_count(),
    accepting: hive.accepting_count(),
  }
}

// `lowest_strength` is a percentage.
pub data Chronicle {
  censuses: List<Census>,
  moves: List<Move> = [],
  at_release: Census? = none,
  lowest_strength: Int = 100,
}

pub fn Chronicle.new(hive: Hive) -> Chronicle { Chronicle { censuses: [census_of(hive)] } }

// Call this after each tick.
pub fn Chronicle.observe(edit self, hive: Hive) {
  // The record never falls a quarter of a day behind, and never grows without limit.
  claim @censuses.last() is some(latest) and hive.colony.now - latest.tick < day / 4
  claim @censuses.size <= max(old @censuses.size, most_censuses)

  @lowest_strength = min(@lowest_strength, hive.queen.strength_percent())
  if @censuses.last() is some(latest) and hive.colony.now < latest.tick + census_interval { return }
  @censuses.push(census_of(hive))
  if @censuses.size > most_censuses { _ = @censuses.remove(0) }
}
