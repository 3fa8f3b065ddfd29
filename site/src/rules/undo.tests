import ./apiary
import ./breed { Quirk }
import ./calendar { summer_end }
import ./harvest { Shares, shares_of }
import ./hive { drops_accounted_for }
import ./keeper { Move }
import ./life
import ./point { Point }
import ./staging { first_cell, harvest_larder, hive_of, larder, tend }

// The larder has 20 full cells and one with 3 drops. An old orchard worker with no quirk eats one.
fn hive_with_103_drops(eaters: [Quirk]) -> Hive {
  var opened = hive_of(:orchard, :golden, eaters, [])
  for cell in first_cell + 5..first_cell + 25 { opened.comb.fillings[cell] = :honey(5) }
  opened.comb.fillings[first_cell + 30] = :honey(3)
  opened
}

// Only the clock moves.
fn Hive.wait_until(edit self, tick: Int) {
  while @colony.now < tick {
    @colony.grow_older()
    @save_ticks(1)
  }
}

fn holdings(hive: Hive) -> (List<Filling>, Int, Int, Int, Haul?) {
  (hive.comb.fillings, hive.jar, hive.eaten, hive.saved_ticks, hive.haul)
}

fn Hive.expect_refusal(edit self, refusal: Refusal) {
  earlier = copy self
  var reason: Refusal? = none
  undo_harvest(edit self) catch e { reason = e }
  expect reason == refusal and holdings(self) == holdings(earlier)
}

test "an undo leaves the jar, the moves and each cell as they were, and works only once" {
  var opened = hive_with_103_drops([])
  opened.expect_refusal(:no_harvest)
  earlier = opened
  harvest_larder(edit opened)
  expect opened.jar == 103 and opened.moves_left() == 3

  undo_harvest(edit opened)
  expect opened.jar == 0 and opened.moves_left() == 4 and holdings(opened) == holdings(earlier)
  opened.expect_refusal(:no_harvest)
}

test "what the bees ate stays eaten, and they eat again at the next harvest" {
  var opened = hive_with_103_drops([0, 0, 0, 0, 0, 0])
  earlier = opened.comb
  harvest_larder(edit opened)
  expect opened.jar == 97

  undo_harvest(edit opened)
  expect opened.jar == 0 and opened.comb.honey_in(larder) == 97
  for cell, held in earlier.fillings { expect opened.comb.fillings[cell].drops() <= held.drops() }
  expect shares_of(opened, larder) == Shares { kept: 91, eaten: 6 }
  harvest_larder(edit opened)
  expect opened.jar == 91 and opened.eaten == 12
}

test "only the latest of two harvests is undone" {
  var opened = hive_with_103_drops([])
  opened.comb.fillings[first_cell + 30] = :empty
  opened.comb.drain(0)
  for cell in 0..10 { opened.comb.fillings[cell] = :honey(5) }
  harvest_larder(edit opened)
  keeper.make(edit opened, :harvest(opened.comb.pieces[0].at))
  expect opened.jar == 150

  undo_harvest(edit opened)
  expect opened.jar == 100 and opened.moves_left() == 3
  expect opened.comb.honey_in(0) == 50 and opened.comb.honey_in(larder) == 0
  expect on_offer(opened) is none
}

test "the last move comes back even if the bees ate the whole harvest" {
  var opened = hive_of(:cottage, :copper, [], [0, 0])
  opened.comb.fillings[first_cell] = :honey(3)
  (opened.jar, opened.saved_ticks) = (40, ticks_per_move)
  harvest_larder(edit opened)
  expect opened.eaten == 3 and opened.moves_left() == 0

  undo_harvest(edit opened)
  expect opened.moves_left() == 1 and opened.jar == 40 and opened.comb.honey_in(larder) == 0
}

test "another move ends the offer, and a refused one doesn't" {
  var opened = hive_with_103_drops([])
  harvest_larder(edit opened)
  here = opened.comb.pieces[larder].at
  for move in [
    Move.harvest(here),
    :move_cage(here),
    :swap_comb(here, here),
    :offer_syrup(Point { y: 900.0 }),
  ] {
    expect keeper.make(edit opened, move) fails
    expect on_offer(opened) is not none
  }

  keeper.make(
    edit opened,
    each(Move.offer_syrup(here), Move.swap_comb(here, opened.comb.pieces[0].at)),
  )
  opened.expect_refusal(:no_harvest)
}

test "a harvest at noon on day 8 can be undone until noon on day 9, and gives no fifth move" {
  var opened = hive_of(:cottage, :golden, [], [])
  bare = opened.comb.pieces.find_where(piece => piece.purpose == :bare) else panic("there's none")
  opened.comb.fillings[bare * cells_per_piece] = :honey(5)
  earlier = opened.comb
  opened.wait_until(1500)
  keeper.make(edit opened, :harvest(opened.comb.pieces[bare].at))
  opened.wait_until(1699)
  expect opened.moves_left() == 4

  var too_late = copy opened
  too_late.wait_until(1700)
  too_late.expect_refusal(:no_harvest)

  undo_harvest(edit opened)
  expect opened.saved_ticks == 4 * ticks_per_move and opened.colony.now == 1699
  expect opened.jar == 0 and opened.comb == earlier
}

test "the part of a move that's been earned since the harvest is kept" {
  var opened = hive_with_103_drops([])
  opened.saved_ticks = 130
  harvest_larder(edit opened)
  opened.wait_until(opened.colony.now + 45)
  undo_harvest(edit opened)
  expect opened.saved_ticks == 175
}

test "the offer ends with the summer or the hive, and outlasts a crowning" {
  var opened = hive_with_103_drops([])
  opened.wait_until(summer_end - 1)
  harvest_larder(edit opened)
  expect on_offer(Hive { ..opened, fate: :crowned }) is not none
  var lost = Hive { ..opened, fate: each(:slain, :dwindled) }
  lost.expect_refusal(:no_harvest)
  opened.wait_until(summer_end)
  opened.expect_refusal(:no_harvest)
}

test "drops go round an egg, new nectar and pollen, into the same piece" {
  var opened = hive_with_103_drops([])
  opened.comb.fillings[first_cell] = :pollen
  var expected = copy opened.comb.fillings
  harvest_larder(edit opened)
  opened.colony.lay_egg(first_cell + 7, 0)
  opened.comb.fillings[first_cell + 8] = :honey(2)

  undo_harvest(edit opened)
  expected[first_cell + 7] = :empty
  expected[first_cell + 1] = :honey(5)
  expected[first_cell + 2] = :honey(2)
  expect opened.comb.fillings == expected and opened.jar == 0
}

test "an undo is refused if the piece is one drop short of room, and is still on offer" {
  var opened = hive_of(:orchard, :golden, [0, 0, 0, 0, 0, 0], [])
  for cell in first_cell..first_cell + 37 { opened.comb.fillings[cell] = :honey(5) }
  harvest_larder(edit opened)
  expect opened.jar == 179
  opened.colony.lay_egg(first_cell + 7, 0)
  opened.comb.fillings[first_cell + 8] = :honey(2)
  opened.expect_refusal(:no_room)
  expect on_offer(opened) is not none

  opened.comb.fillings[first_cell + 8] = :honey(1)
  undo_harvest(edit opened)
  expect opened.jar == 0 and opened.comb.honey_in(larder) == 180
}

// The drops that would fit in a piece, counted cell by cell.
fn room_left(hive: Hive, piece: Int) -> Int {
  var room = 0
  for cell in 37 * piece..37 * (piece + 1) {
    room += match hive.comb.fillings[cell] {
      :honey(drops) => 5 - drops
      :empty if hive.is_vacant(cell) => 5
      else => 0
    }
  }

  room
}

test "all summer, with the bees at work, an undo is taken just when the piece has room" {
  set_time_limit(2m)
  var opened = apiary.open_hive(:cottage, :golden, 1)
  while opened.colony.now < 6 * day {
    tend(edit opened)
    life.tick(edit opened)
  }

  opened.colony.release_queen()
  var taken = 0, refused = 0
  for round in 0..23 {
    piece = [0, 1, 2, 3, 6][round % 5]
    first_jar = opened.jar
    keeper.make(edit opened, :harvest(opened.comb.pieces[piece].at))
    kept = opened.jar - first_jar
    for _ in 1..day { life.tick(edit opened) }

    honey = opened.comb.honey_in(piece)
    if room_left(opened, piece) < kept {
      opened.expect_refusal(:no_room)
      refused += 1
    } else {
      undo_harvest(edit opened)
      expect opened.jar == first_jar and opened.comb.honey_in(piece) == honey + kept
      expect opened.colony.brood.all(young => opened.comb.fillings[young.cell] == :empty)
      taken += 1
    }
  }

  expect taken > 0 and refused > 0
}
