import ./apiary
import ./breed { Stock }
import ./life

const on_comb = Point { x: 10.0, y: 60.0 }
const outside = Point { x: 460.0, y: -330.0 }

test "the keeper has four moves, and takes a day to earn the two that the cage costs" {
  var opened = apiary.open_hive(:cottage, :golden, 1)
  for _ in 0..4 { make(edit opened, :offer_syrup(on_comb)) }
  for _ in 0..199 { life.tick(edit opened) }
  expect make(edit opened, :move_cage(on_comb)) fails Refusal.no_moves

  life.tick(edit opened)
  make(edit opened, :move_cage(on_comb))
  expect opened.queen.stride.at == on_comb
}

test "a move that makes no sense is refused" {
  var opened = apiary.open_hive(:cottage, :golden, 1)
  expect make(edit opened, :move_cage(outside)) fails Refusal.off_comb
  expect make(edit opened, :offer_syrup(outside)) fails Refusal.off_comb
  expect make(edit opened, :swap_comb(on_comb, outside)) fails Refusal.off_comb
  expect make(edit opened, :swap_comb(on_comb, on_comb)) fails Refusal.same_piece
  expect make(
    edit opened,
    :move_cage(opened.queen.stride.at + Point { x: 43.9 }),
  ) fails Refusal.same_place
  expect make(edit opened, :move_cage(opened.queen.stride.at + Point { x: 44.1 })) succeeds
}

test "bees come to syrup, pass it on and finish it" {
  var opened = apiary.open_hive(:cottage, :golden, 1)
  make(edit opened, :offer_syrup(Point { x: -330.0, y: 70.0 }))
  for _ in 0..200 { life.tick(edit opened) }
  sips_taken = syrup.sips_per_spoon - opened.syrup.sum(drop => drop.sips)
  expect opened.colony.workers.count(bee => bee.is_fed()) > sips_taken > 0

  // Whatever is left goes once those bees are hungry again.
  for _ in 0..400 { life.tick(edit opened) }
  expect opened.syrup.is_empty()
}

test "syrup that's poured right on the cage can still be reached" {
  var opened = apiary.open_hive(:cottage, :golden, 1)
  make(edit opened, :offer_syrup(opened.queen.stride.at))
  for _ in 0..400 { life.tick(edit opened) }
  expect opened.syrup.is_empty()
}

test "wherever the hand is steered, it stops where a tool can be used" {
  opened = apiary.open_hive(each(Stock.all), :golden, 1)
  for x in -480..480 by 7 {
    for y in -350..350 by 7 {
      expect resting_place(opened, reach_for(opened, Point { x: F64(x), y: F64(y) })) is not none
    }
  }
}

// Steps are as long as an arrow key's.
test "the hand can be steered to every piece of comb" {
  opened = apiary.open_hive(each(Stock.all), :golden, 1)
  var reached: List<Point> = [opened.queen.stride.at]
  var next = 0
  while next < reached.size {
    for quarter in 0..4 {
      step = point.polar((90.0 * F64(quarter)).to_radians(), 30.0)
      place = reach_for(opened, reached[next] + step)
      if not reached.any(seen => seen.is_within(15.0, place)) { reached.push(place) }
    }

    next += 1
  }

  pieces = Set.of(reached.filter_map(place => opened.comb.piece_at(place)))
  expect pieces.size == opened.comb.pieces.size
}
