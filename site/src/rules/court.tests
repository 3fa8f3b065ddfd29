import ./point { Point }
import ./scent
import ./staging { hive_with_bees_at }

fn strength_lost(take opened: Hive) -> Int {
  opened.queen.strength = 50_000
  attend(edit opened)
  50_000 - opened.queen.strength
}

test "the cage takes most of the sting out of an attack" {
  var opened = hive_with_bees_at([Point { x: 30.0 }, Point { y: 30.0 }, Point { x: 90.0 }])
  expect strength_lost(opened) == 2 * 8
  opened.colony.release_queen()
  expect strength_lost(opened) == 2 * 82
}

test "bees who accept the queen nurse her" {
  var opened = hive_with_bees_at([Point { x: 30.0 }, Point { y: 30.0 }, Point { x: 90.0 }])
  opened.queen.coat = scent.of_hive
  expect strength_lost(opened) == -2 * 3
}

test "a queen who stays in one place fills each empty cell under her just once" {
  var opened = hive_with_bees_at([])
  opened.comb.fillings.fill(:empty)

  // This is the corner where three cells meet.
  opened.queen.stride.at += Point { x: 13.5, y: 6.5 }
  opened.colony.release_queen()
  for _ in 0..200 {
    opened.colony.grow_older()
    lay(edit opened)
  }

  expect opened.colony.brood.filter(young => young.birth.is_daughter()).map(young => young.cell)
    == [18, 19, 25]
}
