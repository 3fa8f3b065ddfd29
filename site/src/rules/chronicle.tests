import ./apiary
import ./scent

test "the queen's weakest moment is remembered after she recovers" {
  var opened = apiary.open_hive(:cottage, :golden, 1)
  var record = Chronicle(opened)
  opened.queen.strength = 41_000
  record.observe(opened)
  opened.queen.strength = 90_000
  record.observe(opened)
  expect record.lowest_strength == 41
}

test "a census counts a wary guard among the doubters" {
  var opened = apiary.open_hive(:cottage, :golden, 1)
  opened.queen.coat = scent.of_hive.toward(scent.of_queen, 3450)
  expect census_of(opened) == Census { tick: 0, workers: 72, daughters: 0, accepting: 72 - 12 }
}
