import ./apiary
import ./calendar { summer_end }
import ./comb { cells_per_piece }
import ./hive { ticks_per_move }
import ./keeper { Refusal }
import ./point { Point }
import ./scent
import ./staging { first_cell, harvest_larder, hive_of, larder }
import ./stride { Stride }

// No mother has daughters of gentleness 69 or 70, so these five can't be put in a hive.
expect share_out(103, [70, 69, 40, 39, 10]) == Shares { kept: 97, eaten: 6 }
expect share_out(3, [22, 22]) == Shares { kept: 0, eaten: 3 }
expect share_out(3, []) == Shares { kept: 3, eaten: 0 }

fn gentlenesses(hive: Hive) -> List<Int> {
  hive.colony.workers.map(bee => Int(bee.birth.traits().gentleness))
}

test "five bees eat 6 of 103 drops, the jar gets 97, and nothing else on the piece changes" {
  var opened = hive_of(:orchard, :golden, [8, -5, -6, -8], [0])
  expect gentlenesses(opened) == [53, 40, 39, 37, 92]
  opened.comb.fillings[first_cell + 30] = :pollen
  opened.comb.scents[first_cell] = scent.of_queen
  opened.colony.lay_egg(first_cell + 31, 0)
  earlier = opened
  for cell in first_cell..first_cell + 20 { opened.comb.fillings[cell] = :honey(5) }
  opened.comb.fillings[first_cell + 36] = :honey(3)

  expect shares_of(opened, larder) == Shares { kept: 97, eaten: 6 }
  harvest_larder(edit opened)
  expect opened.jar == 97 and opened.eaten == 6 and opened.moves_left() == 3
  expect opened.comb == earlier.comb and opened.colony == earlier.colony

  expect harvest_larder(edit opened) fails Refusal.no_honey
  expect opened.jar == 97 and opened.moves_left() == 3
}

test "two fiery bees eat all of three drops, but not until there's a move to spend" {
  var opened = hive_of(:cottage, :copper, [], [0, 0])
  expect gentlenesses(opened) == [22, 22]
  opened.comb.fillings[first_cell] = :honey(3)
  opened.saved_ticks = ticks_per_move - 1
  expect harvest_larder(edit opened) fails Refusal.no_moves
  expect opened.comb.honey_in(larder) == 3

  opened.saved_ticks = ticks_per_move
  harvest_larder(edit opened)
  expect opened.eaten == 3 and opened.jar == 0 and opened.moves_left() == 0
  expect harvest_larder(edit opened) fails Refusal.no_honey
}

test "a bee eats only if her middle is on the piece, wherever that has been hung" {
  var opened = hive_of(:cottage, :copper, [0, 0], [0])
  opened.comb.fillings[first_cell] = :honey(5)
  opened.comb.swap(larder, 9)
  expect shares_of(opened, larder) == Shares { kept: 5, eaten: 0 }

  middle = opened.comb.pieces[larder].at
  opened.colony.set_stride(0, Stride(middle + Point { x: 74.0 }))
  opened.colony.set_stride(2, Stride(middle + Point { x: 84.0 }))
  expect shares_of(opened, larder) == Shares { kept: 4, eaten: 1 }
}

test "bare comb gives up its honey too" {
  var opened = hive_of(:cottage, :golden, [], [])
  bare = opened.comb.pieces.find_where(piece => piece.purpose == :bare) else panic("there's none")
  opened.comb.drain(bare)
  opened.comb.fillings[bare * cells_per_piece] = :honey(5)
  keeper.make(edit opened, :harvest(opened.comb.pieces[bare].at))
  expect opened.jar == 5
}

test "there's a harvest only on the comb of a living hive, from her release to the end of day 30" {
  var opened = apiary.open_hive(:cottage, :golden, 1)
  expect harvest_larder(edit opened) fails Refusal.not_summer
  opened.colony.release_queen()
  expect keeper.make(edit opened, :harvest(Point { x: 460.0, y: -330.0 })) fails Refusal.off_comb
  var lost = Hive { ..opened, fate: :slain }
  expect harvest_larder(edit lost) fails Refusal.hive_lost

  for _ in 1..summer_end { opened.colony.grow_older() }
  expect keeper.make(edit opened, :harvest(opened.comb.pieces[0].at)) succeeds
  opened.colony.grow_older()
  expect harvest_larder(edit opened) fails Refusal.not_summer
}
