import ./staging { hive_with_bees_at }
import ./syrup { Syrup }

test "a bee sips syrup that she touches, and then shares it with a sister whom she touches" {
  var opened = hive_with_bees_at([Point { x: 230.0 }, Point { x: 255.0 }, Point { x: 330.0 }])
  opened.syrup.push(Syrup { at: opened.queen.stride.at + Point { x: 200.0 }, sips: 1 })

  meals = feed(edit opened)
  expect meals == [Meeting { first: 0, second: 73, is_meal: true }]
  mingling.mingle(edit opened, meals)
  expect opened.colony.workers[0].coat.anise > 300_000

  opened.colony.set_stride(0, Stride(opened.colony.workers[0].stride.at))
  expect feed(edit opened) == [Meeting { first: 1, second: 0, is_meal: true }]
  expect opened.colony.workers[..3].map(bee => bee.crop) == [198, 198, 0]
  expect opened.syrup.is_empty()
}

test "syrup that touches the cage carries her scent to a bee who doesn't" {
  var opened = hive_with_bees_at([Point { x: 95.0 }])
  opened.syrup.push(Syrup { at: opened.queen.stride.at + Point { x: 60.0 } })
  mingling.mingle(edit opened, [])
  expect opened.syrup[0].scent.royal > 0 and opened.colony.workers[0].coat.royal == 0

  meals = feed(edit opened)
  mingling.mingle(edit opened, meals)
  expect opened.colony.workers[0].coat.royal > 0 and opened.queen.coat.anise > 0
}
