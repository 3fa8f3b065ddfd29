// One tick in the life of the hive.
import ./hive { Hive }
import ./mingling
import ./walking

pub fn tick(edit hive: Hive) {
  hive.colony.grow_older()
  walking.move_workers(edit hive)
  mingling.mingle(edit hive, [])
  hive.queen.renew_scent(hive.colony.line)
  hive.colony.turn_over(hive.comb, hive.doors)
}
