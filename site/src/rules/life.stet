// One tick in the life of the hive.
import ./court
import ./feeding
import ./hive { Fate, Hive }
import ./mingling
import ./walking

pub const fewest_workers = 16

pub fn tick(edit hive: Hive) {
  // Nobody's mother ever changes. Each worker has the birth of a worker or an egg from before.
  claim every bee in hive.colony.workers {
    (any elder in (old hive).colony.workers { elder.birth == bee.birth })
      or (any young in (old hive).colony.brood { young.birth == bee.birth })
  }

  if hive.is_lost() { return }
  hive.colony.grow_older()
  hive.save_a_tick()
  bustle(edit hive)
  hive.colony.turn_over(hive.comb, hive.doors)
  court.lay(edit hive)
  hive.fate = fate_of(hive)
}

fn bustle(edit hive: Hive) {
  claim hive.colony.brood == old hive.colony.brood
  claim hive.colony.workers.size == old hive.colony.workers.size
  claim every i, bee in hive.colony.workers { bee.birth == (old hive).colony.workers[i].birth }

  walking.move_workers(edit hive)
  walking.move_queen(edit hive)
  meals = feeding.feed(edit hive)
  mingling.mingle(edit hive, meals)
  hive.queen.renew_scent(hive.colony.line)
  court.attend(edit hive)
}

// The queen is crowned once three workers in four are her daughters.
fn fate_of(hive: Hive) -> Fate {
  if hive.queen.strength == 0 { return :slain }
  if hive.colony.workers.size < fewest_workers { return :dwindled }
  if 4 * hive.daughter_count() >= 3 * hive.colony.workers.size { :crowned } else { hive.fate }
}
