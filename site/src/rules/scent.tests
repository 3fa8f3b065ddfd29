expect of_hive.toward(of_queen, 2500) == Scent { hive: 750_000, royal: 250_000 }
expect of_hive.toward(of_syrup, 0) == of_hive
expect of_hive.toward(of_syrup, whole_rate) == of_syrup

expect of_hive.distance(of_queen) == pure
expect of_hive.distance(of_syrup) == pure
expect of_hive.distance(Scent { hive: 750_000, royal: 250_000 }) == 250_000

test "anise on both sides disguises a stranger" {
  expect of_hive.toward(of_syrup, 4000).distance(of_queen.toward(of_syrup, 4000)) == 600_000
}

test "distance is the same from either side" (a: Scent, b: Scent) {
  expect a.distance(b) == b.distance(a)
}
