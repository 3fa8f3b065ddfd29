// One tick in the life of the hive.
import ./court
import ./feeding
import ./hive { Fate, Hive }
import ./mingling
import ./walking

pub const fewest_workers = 16

pub fn tick(edit hive: Hive) {
  if hive.is_lost() { return }
  hive.colony.grow_older()
  hive.save_a_tick()
  walking.move_workers(edit hive)
  walking.move_queen(edit hive)
  meals = feeding.feed(edit hive)
  mingling.mingle(edit hive, meals)
  hive.queen.renew_scent(hive.colony.line)
  court.attend(edit hive)
  court.lay(edit hive)
  hive.colony.turn_over(hive.comb, hive.doors)
  hive.fate = fate_of(hive)
}

// The queen is crowned once three workers in four are her daughters.
fn fate_of(hive: Hive) -> Fate {
  if hive.queen.strength == 0 { return :slain }
  if hive.colony.workers.size < fewest_workers { return :dwindled }
  if 4 * hive.daughter_count() >= 3 * hive.colony.workers.size { :crowned } else { hive.fate }
}
