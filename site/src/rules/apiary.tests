test "every hive starts with the old queen's workers and brood, all against the newcomer" {
  stock = each(Stock.all)
  opened = open_hive(stock, :golden, 1)
  expect opened.colony.workers.size == first_workers and opened.colony.brood.size > 5
  expect opened.colony.workers.all(bee => bee.birth.mother == :old_queen(stock))
  expect opened.colony.workers.count(bee => bee.job == :guard) == 12
  expect opened.colony.is_queen_caged() and opened.accepting_count() == 0
}

test "every part of a hive can be reached from every other" {
  space = open_hive(each(Stock.all), :golden, 1).cavity
  for goal in space.sites {
    var place = space.sites[0]
    for _ in space.sites { place = space.waypoint(place, goal) }
    expect place == goal
  }
}
