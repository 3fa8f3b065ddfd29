// A scent is a blend of three notes. They're whole numbers, so that claims about them are exact.

pub const pure = 1_000_000
pub const whole_rate = 10_000

pub type Amount = Int where 0 <= it <= pure

// How much of the gap between two scents is closed at once, out of `whole_rate`.
pub type Rate = Int where 0 <= it <= whole_rate

// `hive` is what the late queen left behind, `royal` is the new queen's own, and `anise` flavors
// the keeper's syrup.
pub data Scent { hive: Amount = 0, royal: Amount = 0, anise: Amount = 0 }

pub type Note = hive | royal | anise

pub spec fn Scent.amount_of(self, note: Note) -> Int {
  match note {
    :hive => @hive
    :royal => @royal
    :anise => @anise
  }
}

pub const of_hive = Scent { hive: pure }
pub const of_queen = Scent { royal: pure }
pub const of_syrup = Scent { anise: pure }

// The other claims take fresh syrup as it's given here, so it mustn't bring her scent from outside.
claim of_syrup.hive == 0 and of_syrup.royal == 0

pub fn Scent.toward(self, other: Scent, rate: Rate) -> Scent {
  Scent {
    hive: blend(@hive, other.hive, rate),
    royal: blend(@royal, other.royal, rate),
    anise: blend(@anise, other.anise, rate),
  }
}

fn blend(from: Amount, to: Amount, rate: Rate) -> Amount {
  // Blending never makes a note stronger or weaker than both of its sources.
  claim min(from, to) <= result <= max(from, to)
  claim if rate > 0 and (to - from).abs() >= whole_rate { result != from }

  from + (to - from) * rate / whole_rate
}

// How unlike two scents are, from 0 for the same blend to `pure` for blends that share no note.
pub fn Scent.distance(self, other: Scent) -> Int {
  claim result >= 0
  claim if self == other { result == 0 }

  // No note goes unnoticed.
  claim every note: Note {
    result >= (@amount_of(note) - other.amount_of(note)).abs() / 2
  }

  ((@hive - other.hive).abs() + (@royal - other.royal).abs() + (@anise - other.anise).abs()) / 2
}

// An amount as a share of a pure note, from 0 to 1.
pub fn share(amount: Amount) -> F64 { F64(amount) / F64(pure) }
