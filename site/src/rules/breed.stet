// What a bee gets from her mother.
import random { Rng }
import ./calendar { day }

pub type Level = Int where 0 <= it <= 100

// Gentle bees forgive a stranger scent, curious ones learn faster, and pace is how fast they walk.
pub data Traits { gentleness: Level, curiosity: Level, pace: Level }

// The four hives that a keeper can open. The traits are those of the bees that each starts with.
pub table Stock | gentleness: Level | curiosity: Level | pace: Level {
  cottage       | 55                | 50               | 45
  orchard       | 45                | 45               | 30
  forest        | 25                | 40               | 55
  soot          | 10                | 30               | 65
}

// The queens that a keeper can send for. `potency` is how fast one renews her own scent, and a
// bite costs a hardy queen less.
pub table Line | gentleness: Level | curiosity: Level | pace: Level | potency: u8 | hardiness: u8 {
  golden       | 92                | 55               | 25          | 95          | 4
  silver       | 60                | 92               | 80          | 22          | 3
  copper       | 22                | 60               | 95          | 220         | 5
}

pub type Mother = old_queen(Stock) | new_queen(Line)

pub fn Mother.traits(self) -> Traits {
  match self {
    :old_queen(stock) => Traits {
      gentleness: stock.gentleness,
      curiosity: stock.curiosity,
      pace: stock.pace,
    }
    :new_queen(line) => Traits {
      gentleness: line.gentleness,
      curiosity: line.curiosity,
      pace: line.pace,
    }
  }
}

pub const brood_time = 6 * day
pub const lifetime = 20 * day

// How much gentler a bee is than her sisters.
pub type Quirk = Int where -8 <= it <= 8

pub fn any_quirk(edit rng: Rng) -> Quirk { rng.below(17) - 8 }

// A worker's name, by its place in the list that words.stet has. There are more names than a
// hive ever has bees.
pub const name_count = 160
pub type Name = Int where 0 <= it < name_count

// All that's settled when an egg is laid. The bee keeps this record for life.
pub data Birth { id: Int, mother: Mother, laid_at: Int, quirk: Quirk = 0, name: Name = 0 }

pub fn Birth.is_daughter(self) -> Bool { @mother is :new_queen(_) }
pub fn Birth.emerges_at(self) -> Int { @laid_at + brood_time }
pub fn Birth.dies_at(self) -> Int { @emerges_at() + lifetime }

pub fn Birth.traits(self) -> Traits {
  claim result.curiosity == @mother.traits().curiosity and result.pace == @mother.traits().pace
  claim (result.gentleness - @mother.traits().gentleness).abs() <= 8

  inherited = @mother.traits()
  Traits { ..inherited, gentleness: (inherited.gentleness + @quirk).clamp(0, 100) }
}
