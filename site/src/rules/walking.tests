import ./apiary
import ./breed { Stock }
import ./scent

// A cage in sight would draw bees from their work.
fn undisturbed(stock: Stock) -> Hive {
  var opened = apiary.open_hive(stock, :golden, 2)
  opened.queen.stride = Stride(Point { y: 9000.0 })
  opened
}

test "bees come to inspect a cage that they can see" {
  opened = apiary.open_hive(:cottage, :golden, 2)
  expect opened.colony.workers.any(bee => bee.stride.goal == opened.queen.stride.at)
}

test "bees stay on the comb, and guards stay by their doors" {
  var opened = undisturbed(each(Stock.all))
  for _ in 0..500 { move_workers(edit opened) }

  for bee in opened.colony.workers {
    expect not opened.comb.cells_near(bee.stride.at, 26.0).is_empty()
    if bee.job == :guard {
      expect opened.doors.any(door => door.is_within(130.0, bee.stride.at))
    }
  }
}

test "nurses follow their brood when it's moved" {
  var opened = undisturbed(:cottage)
  for edit piece in opened.comb.pieces { piece.purpose = :bare }
  opened.comb.pieces[4].purpose = :nursery
  opened.comb.swap(4, 11)
  for _ in 0..500 { move_workers(edit opened) }

  nursery = opened.cavity.sites[11]
  nurses = opened.colony.workers.filter(bee => bee.job == :nurse)
  expect nurses.all(bee => bee.stride.at.is_within(120.0, nursery))
}

test "doubters come from all over the hive for a queen who's just been freed, and friends don't" {
  var opened = apiary.open_hive(:cottage, :golden, 2)
  is_disguised = each(true, false)
  if is_disguised { opened.queen.coat = scent.of_hive }
  opened.colony.release_queen()
  for _ in 0..400 { move_workers(edit opened) }

  // The guards' door is at the far end of the hive.
  guards = opened.colony.workers.filter(bee => bee.job == :guard)
  arrivals = guards.count(bee => bee.stride.at.is_within(200.0, opened.queen.stride.at))
  expect arrivals == if is_disguised { 0 } else { 12 }
}
