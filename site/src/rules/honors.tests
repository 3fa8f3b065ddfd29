import ./apiary
import ./hive { Fate }

fn stars(fate: Fate, released_at: Int, lowest_strength: Int) -> Int {
  var opened = apiary.open_hive(:cottage, :golden, 1)
  for _ in 0..released_at { opened.colony.grow_older() }
  opened.colony.release_queen()
  opened.fate = fate
  stars_earned(opened, Chronicle { ..Chronicle(opened), lowest_strength })
}

// Day 6 ends with tick 1199.
expect stars(:crowned, 1199, 70) == 3
expect stars(:crowned, 1200, 70) == 2
expect stars(:crowned, 1199, 69) == 2
expect stars(:crowned, 1200, 69) == 1
expect stars(:dwindled, 1199, 70) == 0
