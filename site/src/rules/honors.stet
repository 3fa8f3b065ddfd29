// The three stars that an introduction can earn.
import ./breed { Stock }
import ./calendar { day_of }
import ./chronicle { Chronicle }
import ./hive { Hive }

const safe_strength = 70

pub type Honor = crowned | swift | unharmed

table swift_day(stock: Stock) -> Int {
  :cottage => 6
  :orchard => 7
  :forest  => 8
  :soot    => 9
}

pub fn Honor.goal(self, stock: Stock) -> Text {
  match self {
    :crowned => "See her crowned"
    :swift => "Release her by day {swift_day(stock)}"
    :unharmed => "Keep her strength at {safe_strength}% or more"
  }
}

fn Honor.is_earned(self, hive: Hive, record: Chronicle) -> Bool {
  if hive.fate != :crowned { return false }
  match self {
    :crowned => true
    :swift => hive.colony.released_at is some(tick) and day_of(tick) <= swift_day(hive.colony.stock)
    :unharmed => record.lowest_strength >= safe_strength
  }
}

// Whether a star that hasn't been earned is out of reach for good.
pub fn Honor.is_missed(self, hive: Hive, record: Chronicle) -> Bool {
  // A star is never marked as missed if a crowning now would earn it.
  claim if hive.fate == :undecided and result {
    not @is_earned(Hive { ..hive, fate: :crowned }, record)
  }

  if hive.fate != :undecided { return true }
  match self {
    :crowned => false
    :swift => day_of(hive.colony.released_at else hive.colony.now) > swift_day(hive.colony.stock)
    :unharmed => record.lowest_strength < safe_strength
  }
}

// What the keeper earns if the introduction ends now.
pub fn earned(hive: Hive, record: Chronicle) -> List<Honor> {
  Honor.all.filter(honor => honor.is_earned(hive, record))
}
