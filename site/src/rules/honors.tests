import ./apiary
import ./hive { Fate }

fn stars(fate: Fate, released_at: Int, lowest_strength: Int, stock: Stock = :cottage) -> Int {
  var opened = apiary.open_hive(stock, :golden, 1)
  for _ in 0..released_at { opened.colony.grow_older() }
  opened.colony.release_queen()
  opened.fate = fate
  earned(opened, Chronicle { ..Chronicle(opened), lowest_strength }).size
}

// Day 6 ends with tick 1199.
expect stars(:crowned, 1199, 70) == 3
expect stars(:crowned, 1200, 70) == 2
expect stars(:crowned, 1199, 69) == 2
expect stars(:crowned, 1200, 69) == 1
expect stars(:dwindled, 1199, 70) == 0
expect stars(:slain, 1199, 70) == 0

test "each hive gives its star for speed until the end of the day that it names" {
  (stock, last_day) =
    each((Stock.cottage, 6), (Stock.orchard, 7), (Stock.forest, 8), (Stock.soot, 9))
  expect Honor.swift.goal(stock) == "Release her by day {last_day}"
  expect stars(:crowned, 200 * last_day - 1, 70, stock: stock) == 3
  expect stars(:crowned, 200 * last_day, 70, stock: stock) == 2
}

fn missed(now: Int, released_at: Int?, lowest_strength: Int) -> List<Honor> {
  var opened = apiary.open_hive(:cottage, :golden, 1)
  for tick in 0..now {
    if released_at == tick { opened.colony.release_queen() }
    opened.colony.grow_older()
  }

  Honor.all.filter(honor => honor.is_missed(opened, Chronicle {
    ..Chronicle(opened),
    lowest_strength,
  }))
}

expect missed(1199, none, 70) == []
expect missed(1200, none, 70) == [:swift]
expect missed(2000, 1199, 69) == [:unharmed]
expect missed(2000, 1200, 70) == [:swift]
