import ./apiary
import ./breed { Stock }
import ./life
import ./staging

const on_comb = Point { x: 10.0, y: 60.0 }
const outside = Point { x: 460.0, y: -330.0 }

test "the keeper has four moves, and takes a day to earn the two that the cage costs" {
  var opened = apiary.open_hive(:cottage, :golden, 1)
  for _ in 0..4 { make(edit opened, :offer_syrup(on_comb)) }
  for _ in 0..199 { life.tick(edit opened) }
  expect make(edit opened, :move_cage(on_comb)) fails Refusal.no_moves

  life.tick(edit opened)
  make(edit opened, :move_cage(on_comb))
  expect opened.queen.stride.at == on_comb
}

test "a move that makes no sense is refused" {
  var opened = apiary.open_hive(:cottage, :golden, 1)
  expect make(edit opened, :move_cage(outside)) fails Refusal.off_comb
  expect make(edit opened, :offer_syrup(outside)) fails Refusal.off_comb
  expect make(edit opened, :swap_comb(on_comb, outside)) fails Refusal.off_comb
  expect make(edit opened, :swap_comb(on_comb, on_comb)) fails Refusal.same_piece
  expect make(
    edit opened,
    :move_cage(opened.queen.stride.at + Point { x: 43.9 }),
  ) fails Refusal.same_place
  expect make(edit opened, :move_cage(opened.queen.stride.at + Point { x: 44.1 })) succeeds
}

test "bees come to syrup, pass it on and finish it" {
  var opened = apiary.open_hive(:cottage, :golden, 1)
  make(edit opened, :offer_syrup(Point { x: -330.0, y: 70.0 }))
  for _ in 0..200 { life.tick(edit opened) }
  sips_taken = syrup.sips_per_spoon - opened.syrup.sum(spoonful => spoonful.sips)
  expect opened.colony.workers.count(bee => bee.is_fed()) > sips_taken > 0

  // Whatever is left goes once those bees are hungry again.
  for _ in 0..400 { life.tick(edit opened) }
  expect opened.syrup.is_empty()
}

test "syrup that's poured right on the cage can still be reached" {
  var opened = apiary.open_hive(:cottage, :golden, 1)
  make(edit opened, :offer_syrup(opened.queen.stride.at))
  for _ in 0..400 { life.tick(edit opened) }
  expect opened.syrup.is_empty()
}

test "wherever the hand is steered, it stops where a tool can be used" {
  opened = apiary.open_hive(each(Stock.all), :golden, 1)
  for x in -480..480 by 7 {
    for y in -350..350 by 7 {
      expect resting_place(opened, reach_for(opened, Point { x: F64(x), y: F64(y) })) is not none
    }
  }
}

// Steps are as long as an arrow key's.
test "the hand can be steered to every piece of comb" {
  opened = apiary.open_hive(each(Stock.all), :golden, 1)
  var reached: List<Point> = [opened.queen.stride.at]
  var next = 0
  while next < reached.size {
    for quarter in 0..4 {
      step = point.polar((90.0 * F64(quarter)).to_radians(), 30.0)
      place = reach_for(opened, reached[next] + step)
      if not reached.any(seen => seen.is_within(15.0, place)) { reached.push(place) }
    }

    next += 1
  }

  pieces = Set.of(reached.filter_map(place => opened.comb.piece_at(place)))
  expect pieces.size == opened.comb.pieces.size
}

// Each move, with the refusals that it could meet, in the order that they're given.
fn moves_and_refusals(hive: Hive) -> List<(Move, List<Refusal>)> {
  (full, empty) = (hive.comb.pieces[0].at, hive.comb.pieces[staging.larder].at)
  [
    (:move_cage(hive.queen.stride.at), [:same_place, :hive_lost, :no_moves, :cage_gone]),
    (:move_cage(on_comb), [:hive_lost, :no_moves, :cage_gone]),
    (:move_cage(outside), [:hive_lost, :no_moves, :cage_gone, :off_comb]),
    (:offer_syrup(on_comb), [:hive_lost, :no_moves]),
    (:offer_syrup(outside), [:hive_lost, :no_moves, :off_comb]),
    (:swap_comb(full, empty), [:hive_lost, :no_moves]),
    (:swap_comb(full, full), [:hive_lost, :no_moves, :same_piece]),
    (:swap_comb(outside, outside), [:hive_lost, :no_moves, :off_comb]),
    (:harvest(full), [:hive_lost, :not_summer, :no_moves]),
    (:harvest(empty), [:hive_lost, :not_summer, :no_honey, :no_moves]),
    (:harvest(outside), [:hive_lost, :not_summer, :no_moves, :off_comb]),
  ]
}

test "when several refusals apply to a move, the first in its list is given" {
  (is_lost, is_caged, has_moves) = (each(false, true), each(false, true), each(false, true))
  var opened = apiary.open_hive(:cottage, :golden, 1)
  opened.comb.drain(staging.larder)
  if is_lost { opened.fate = :dwindled }
  if not is_caged { opened.colony.release_queen() }
  if not has_moves { opened.saved_ticks = 0 }

  for (move, refusals) in moves_and_refusals(opened) {
    first = refusals.first_where(refusal => match refusal {
      :hive_lost => is_lost
      :no_moves => not has_moves
      :same_place | :not_summer => is_caged
      :cage_gone => not is_caged
      else => true
    })

    expect refusal_of(opened, move) == first
  }
}

fn refusal_of(take hive: Hive, move: Move) -> Refusal? {
  make(edit hive, move) catch refusal { return refusal }
  none
}
