import ./apiary
import ./point { Point }
import ./scent
import ./stride { Stride }

test "the meetings that are found are just the pairs that touch" {
  var opened = apiary.open_hive(:soot, :golden, each(1..4))
  opened.comb.swap(0, 9)
  opened.syrup.push(Syrup { at: opened.queen.stride.at + Point { x: 50.0 } })
  bodies = bodies_of(opened)

  var touching = List<Meeting>()
  for first in 0..bodies.size {
    for second in first + 1..bodies.size {
      if are_touching(bodies[first], bodies[second]) { touching.push(Meeting { first, second }) }
    }
  }

  expect find_meetings(opened, bodies) == touching
}

test "a bee at the cage picks up the queen's scent, and one just clear of it never does" {
  var opened = apiary.open_hive(:cottage, :golden, 1)
  cage = opened.queen.stride.at
  for i in 0..apiary.first_workers {
    opened.colony.set_stride(i, Stride(Point { x: 40.0 * F64(i), y: 200.0 }))
  }

  opened.colony.set_stride(0, Stride(cage + Point { x: 58.0 }))
  opened.colony.set_stride(1, Stride(cage - Point { x: 72.0 }))
  for _ in 0..100 { mingle(edit opened, []) }

  expect opened.colony.workers[0].coat.royal > scent.pure / 3
  expect opened.colony.workers[1..].all(bee => bee.coat.royal == 0 and bee.home.royal == 0)
  expect opened.queen.coat.hive > 0
}
