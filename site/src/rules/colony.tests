import random
import ./calendar { day }

const old_mother = Mother.old_queen(:forest)
const new_mother = Mother.new_queen(:golden)

fn one_piece() -> Comb {
  var rng = random.new(1)
  Comb([comb.Piece { purpose: :nursery, at: Point {} }], edit rng)
}

fn Colony.skip_to(edit self, tick: Int) {
  while @now < tick { @grow_older() }
  @turn_over(one_piece(), [Point {}])
}

fn Colony.mothers(self) -> List<Mother> { @workers.map(bee => bee.birth.mother) }

test "a caged queen lays nothing" {
  var colony = Colony(:forest, :golden)
  colony.skip_to(day)
  colony.lay_egg(0, 0)
  expect colony.brood.is_empty()
}

test "the old queen's egg stays hers, though it hatches after the release" {
  var colony = Colony(:forest, :golden)
  colony.inherit_egg(0, day, 0)
  colony.release_queen()
  colony.skip_to(day)
  colony.lay_egg(1, 3)

  colony.skip_to(5 * day - 1)
  expect colony.mothers() == []
  colony.skip_to(5 * day)
  expect colony.mothers() == [old_mother]
  colony.skip_to(7 * day)
  expect colony.mothers() == [old_mother, new_mother]
  expect colony.workers.map(bee => Int(bee.birth.traits().gentleness)) == [25, 95]
  colony.skip_to(25 * day)
  expect colony.mothers() == [new_mother]
}

test "a daughter from a cell that never smelled of her mother rejects her" {
  var colony = Colony(:forest, :golden)
  colony.release_queen()
  colony.skip_to(1)
  colony.lay_egg(1, 0)
  colony.skip_to(7 * day)
  expect not colony.workers[0].accepts(scent.of_queen)
}

test "when the names come round again, those of living workers and of eggs are passed over" {
  var colony = Colony(:forest, :golden)
  colony.inherit_egg(0, 6 * day, 0)
  for _ in 2..name_count { colony.inherit_egg(0, 25 * day, 0) }
  colony.inherit_egg(1, 0, 0)
  colony.skip_to(0)
  colony.release_queen()
  colony.skip_to(day)

  for cell in 2..5 { colony.lay_egg(cell, 0) }
  expect colony.workers.map(bee => Int(bee.birth.name)) == [0]
  expect colony.brood.map(young => Int(young.birth.name)) == [name_count - 1, 1, 2, 3]
}
