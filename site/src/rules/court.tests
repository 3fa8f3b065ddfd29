import ./point { Point }
import ./scent
import ./staging { hive_with_bees_at }

fn strength_lost(take opened: Hive) -> Int {
  opened.queen.strength = 50_000
  attend(edit opened)
  50_000 - opened.queen.strength
}

test "the cage takes most of the sting out of an attack" {
  var opened = hive_with_bees_at([Point { x: 30.0 }, Point { y: 30.0 }, Point { x: 90.0 }])
  expect strength_lost(opened) == 2 * 8
  opened.colony.release_queen()
  expect strength_lost(opened) == 2 * 82
}

test "bees who accept the queen nurse her" {
  var opened = hive_with_bees_at([Point { x: 30.0 }, Point { y: 30.0 }, Point { x: 90.0 }])
  opened.queen.coat = scent.of_hive
  expect strength_lost(opened) == -2 * 3
}

test "a wary bee nips a free queen, but not a caged one" {
  var opened = hive_with_bees_at([Point { x: 30.0 }])
  opened.queen.coat = scent.of_hive.toward(scent.of_queen, 4000)
  expect opened.posture_of(opened.colony.workers[0]) == :wary
  expect strength_lost(opened) == 0
  opened.colony.release_queen()
  expect strength_lost(opened) == 27
}

test "one doubter still bites when all of her sisters have come round" {
  var opened = hive_with_bees_at([Point { x: 30.0 }, Point { y: 30.0 }, Point { x: -30.0 }])
  var coats = List.filled(opened.colony.workers.size, scent.of_queen)
  coats[1] = scent.of_hive
  for _ in 0..500 { opened.colony.wear(coats) }

  opened.colony.release_queen()
  expect opened.accepting_count() == 71 and strength_lost(opened) == 82 - 2 * 3
}

test "a queen who stays in one place fills each empty cell under her just once" {
  var opened = hive_with_bees_at([])
  opened.comb.fillings.fill(:empty)

  // This is the corner where three cells meet.
  opened.queen.stride.at += Point { x: 13.5, y: 6.5 }
  opened.colony.release_queen()
  for _ in 0..200 {
    opened.colony.grow_older()
    lay(edit opened)
  }

  expect opened.colony.brood.filter(young => young.birth.is_daughter()).map(young => young.cell)
    == [18, 19, 25]
}

test "a queen with room to lay takes 22 ticks over an egg, and stops when there are 120 bees" {
  var opened = hive_with_bees_at([])
  opened.comb.fillings.fill(:empty)
  opened.colony.release_queen()
  for tick in 0..2000 {
    opened.queen.stride.at = opened.comb.place_of(tick % opened.comb.fillings.size)
    opened.colony.grow_older()
    lay(edit opened)
  }

  eggs = opened.colony.brood.filter(young => young.birth.is_daughter())
  expect eggs[..3].map(young => young.birth.laid_at) == [1, 23, 45]
  expect opened.colony.workers.size + opened.colony.brood.size == 120
}
