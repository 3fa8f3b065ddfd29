import ./apiary
import ./life

const on_comb = Point { x: 10.0, y: 60.0 }
const outside = Point { x: 460.0, y: -330.0 }

test "the keeper has four moves, and takes a day to earn the two that the cage costs" {
  var opened = apiary.open_hive(:cottage, :golden, 1)
  for _ in 0..4 { make(edit opened, :offer_syrup(on_comb)) }
  for _ in 0..199 { life.tick(edit opened) }
  expect make(edit opened, :move_cage(on_comb)) fails Refusal.no_moves

  life.tick(edit opened)
  make(edit opened, :move_cage(on_comb))
  expect opened.queen.stride.at == on_comb
}

test "a move that makes no sense is refused" {
  var opened = apiary.open_hive(:cottage, :golden, 1)
  expect make(edit opened, :move_cage(outside)) fails Refusal.off_comb
  expect make(edit opened, :offer_syrup(outside)) fails Refusal.off_comb
  expect make(edit opened, :swap_comb(on_comb, outside)) fails Refusal.off_comb
  expect make(edit opened, :swap_comb(on_comb, on_comb)) fails Refusal.same_piece
}

test "bees come to syrup, pass it on and finish it" {
  var opened = apiary.open_hive(:cottage, :golden, 1)
  make(edit opened, :offer_syrup(Point { x: -330.0, y: 70.0 }))
  for _ in 0..200 { life.tick(edit opened) }
  sips_taken = syrup.sips_per_spoon - opened.syrup.sum(drop => drop.sips)
  expect opened.colony.workers.count(bee => bee.is_fed()) > sips_taken > 0

  // Whatever is left goes once those bees are hungry again.
  for _ in 0..400 { life.tick(edit opened) }
  expect opened.syrup.is_empty()
}

test "syrup that's poured right on the cage can still be reached" {
  var opened = apiary.open_hive(:cottage, :golden, 1)
  make(edit opened, :offer_syrup(opened.queen.stride.at))
  for _ in 0..400 { life.tick(edit opened) }
  expect opened.syrup.is_empty()
}
