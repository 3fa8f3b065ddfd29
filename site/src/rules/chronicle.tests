import ./apiary

test "the queen's weakest moment is remembered after she recovers" {
  var opened = apiary.open_hive(:cottage, :golden, 1)
  var record = Chronicle(opened)
  opened.queen.strength = 41_000
  record.observe(opened)
  opened.queen.strength = 90_000
  record.observe(opened)
  expect record.lowest_strength == 41
}
