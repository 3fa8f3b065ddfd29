// One tick in the life of the hive.
import ./feeding
import ./hive { Hive }
import ./mingling
import ./walking

pub fn tick(edit hive: Hive) {
  hive.colony.grow_older()
  hive.save_a_tick()
  walking.move_workers(edit hive)
  meals = feeding.feed(edit hive)
  mingling.mingle(edit hive, meals)
  hive.queen.renew_scent(hive.colony.line)
  hive.colony.turn_over(hive.comb, hive.doors)
}
