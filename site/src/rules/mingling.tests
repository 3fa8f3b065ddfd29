import ./apiary
import ./point { Point }
import ./scent
import ./staging { hive_with_bees_at }

test "the meetings that are found are just the pairs that touch" {
  var opened = apiary.open_hive(:soot, :golden, each(1..4))
  opened.comb.swap(0, 9)
  opened.syrup.push(Syrup { at: opened.queen.stride.at + Point { x: 50.0 } })
  bodies = bodies_of(opened)

  var touching = List<Meeting>()
  for first in 0..bodies.size {
    for second in first + 1..bodies.size {
      if are_touching(bodies[first], bodies[second]) { touching.push(Meeting { first, second }) }
    }
  }

  expect find_meetings(opened, bodies) == touching
}

test "a bee at the cage picks up the queen's scent, and one just clear of it never does" {
  var opened = hive_with_bees_at([Point { x: 60.0 }, Point { x: -74.0 }])
  for _ in 0..100 { mingle(edit opened, []) }

  expect opened.colony.workers[0].coat.royal > scent.pure / 3
  expect opened.colony.workers[1..].all(bee => bee.coat.royal == 0 and bee.home.royal == 0)
  expect opened.queen.coat.hive > 0
}
