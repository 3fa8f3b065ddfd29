// What the workers do to the queen, and what she does once she's free.
import ./breed
import ./colony { is_just_laid }
import ./contact { are_touching }
import ./hive { Hive }
import ./mingling { queen_body, worker_body }
import ./queen
import ./worker { Posture, Worker }

const grooming = 3
const laying_interval = 22
const laying_reach = 22.0

// She stops laying when the hive has this many bees, counting its brood.
pub const most_bees = 120

// The harm that a bee does in each tick that she touches the queen, or the mesh round her.
table bite(posture: Posture, is_caged: Bool) -> Int {
  :hostile | true  => 32
  :hostile | false => 330
  :wary    | false => 110
  _        | _     => 0
}

pub fn is_attending(hive: Hive, bee: Worker) -> Bool {
  are_touching(worker_body(bee), queen_body(hive))
}

// What one worker does for the queen's strength in a tick.
pub fn treatment(hive: Hive, bee: Worker) -> Int {
  // Only a bee who rejects her can hurt her, and only one who accepts her can help.
  claim if result < 0 { is_attending(hive, bee) and not bee.accepts(hive.queen.coat) }
  claim (result > 0) == (is_attending(hive, bee) and bee.accepts(hive.queen.coat))

  // The mesh keeps off a wary bee, but not a hostile one.
  spec posture = hive.posture_of(bee)
  claim if is_attending(hive, bee) {
    (result < 0) == (posture == :hostile or (posture == :wary and not hive.colony.is_queen_caged()))
  }

  if not is_attending(hive, bee) { return 0 }
  if bee.accepts(hive.queen.coat) { return grooming }
  -bite(hive.posture_of(bee), hive.colony.is_queen_caged()) / hive.colony.line.hardiness
}

pub fn attend(edit hive: Hive) {
  claim if hive.queen.strength < old hive.queen.strength {
    any bee in hive.colony.workers { is_attending(hive, bee) and not bee.accepts(hive.queen.coat) }
  }

  claim if hive.queen.strength > old hive.queen.strength {
    any bee in hive.colony.workers { is_attending(hive, bee) and bee.accepts(hive.queen.coat) }
  }

  change = hive.colony.workers.sum(bee => treatment(hive, bee))
  hive.queen.strength = (hive.queen.strength + change).clamp(0, queen.full_strength)
}

// A free queen lays in an empty cell that she's standing on.
pub fn lay(edit hive: Hive) {
  claim identical(hive.colony.workers, old hive.colony.workers)
  claim every young in old hive.colony.brood { hive.colony.brood.has(young) }
  claim every young in hive.colony.brood {
    (old hive).colony.brood.has(young) or is_just_laid(young.birth, hive.colony)
  }

  colony = hive.colony
  if colony.is_queen_caged() or colony.now < hive.queen.next_egg_at { return }
  if colony.workers.size + colony.brood.size >= most_bees { return }

  underfoot = hive.comb.cells_near(hive.queen.stride.at, laying_reach)
  cell = underfoot.first_where(near => hive.is_vacant(near)) else return
  hive.queen.next_egg_at = colony.now + laying_interval
  hive.queen.stride.rest = laying_interval / 2
  quirk = breed.any_quirk(edit hive.rng)
  hive.colony.lay_egg(cell, quirk)
}
