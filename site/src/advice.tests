import ./rules/apiary
import ./rules/point { Point }
import ./rules/scent

test "the advice teaches each tool, and warns when things go badly" {
  var opened = apiary.open_hive(:cottage, :golden, 1)
  var record = Chronicle(opened)
  expect advice_for(opened, record) == :begin
  record.moves.push(:move_cage(Point {}))
  expect advice_for(opened, record) == :pour
  record.moves.push(:offer_syrup(Point {}))
  expect advice_for(opened, record) == :swap
  record.moves.push(:swap_comb(Point {}, Point { x: 200.0 }))
  expect advice_for(opened, record) == :watch

  opened.queen.strength = 40_000
  expect advice_for(opened, record) == :shelter
  for _ in 0..9 * day { opened.colony.grow_older() }
  expect advice_for(opened, record) == :hurry
  opened.colony.release_queen()
  expect advice_for(opened, record) == :distract
}

test "in summer the advice teaches the harvest, and stops asking for honey when that's over" {
  var opened = apiary.open_hive(:cottage, :golden, 1)
  record = Chronicle(opened)
  opened.queen.coat = scent.of_hive
  opened.colony.release_queen()
  var notes = List<Advice>()
  for days in 0..=30 {
    if days == 12 { opened.fate = :crowned }
    if days % 2 == 0 { notes.push(advice_for(opened, record)) }
    for _ in 0..day { opened.colony.grow_older() }
  }

  expect notes[..7] == [:lay, :harvest, :shorten, :lure, :lay, :lay, :crowned]
  expect notes[14..] == [:crowned, :autumn]
}
